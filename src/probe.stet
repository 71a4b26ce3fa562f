// Where traffic goes at one instant. Each network only picks the next hop, so while news is still
// on its way, traffic can leave the path that was announced, and even go around in a circle.
import ./network { Id }

pub type Ending = arrives | dropped | loops

// The hops begin with the source. A loop ends with the first network that's reached twice.
pub data Trace { hops: List<Id>, ending: Ending }

spec fn follows_routes(hops: [Id], routes: [List<Id>?]) -> Bool {
  every i in 1..hops.size {
    routes.get(hops[i - 1]) is some(some(route)) and route.first() == some(hops[i])
  }
}

// `routes` has the route that each network is using.
pub fn follow(routes: [List<Id>?], source: Id) -> Trace {
  claim result.hops.first() == some(source) and follows_routes(result.hops, routes)
  claim result.hops.last() is some(last) and match result.ending {
    :arrives => routes[last] is some(route) and route.is_empty()
    :dropped => routes[last] is none
    :loops => result.hops[..result.hops.size - 1].has(last)
  }

  var hops: List<Id> = [source], at = source
  loop {
    invariant hops.first() == some(source) and hops.last() == some(at)

    route = routes[at] else return Trace { hops, ending: :dropped }
    at = route.first() else return Trace { hops, ending: :arrives }
    is_revisited = hops.has(at)
    hops.push(at)
    if is_revisited { return Trace { hops, ending: :loops } }
  }
}

pub fn follow_all(routes: [List<Id>?]) -> List<Trace> {
  List.filled_by(routes.size, source => follow(routes, source))
}
