// Where traffic goes at one instant. Each network only picks the next hop, so while news is still
// on its way, traffic can leave the path that was announced, and even go around in a circle.
part proofs/probe

import ./network { Id }
import ./world { World }

pub type Ending = arrives | dropped | loops

// The hops begin with the source. A loop ends with the first network that's reached twice.
pub data Trace { hops: List<Id>, ending: Ending }

spec fn follows_routes(hops: [Id], routes: [List<Id>?]) -> Bool {
  every i in 1..hops.size {
    routes.get(hops[i - 1]) is some(some(route)) and route.first() == some(hops[i])
  }
}

// `routes` has the route that each network is using.
pub fn follow(routes: [List<Id>?], source: Id) -> Trace {
  claim result.hops.first() == some(source) and follows_routes(result.hops, routes)
  claim every hop in result.hops { hop < routes.size }
  claim result.hops.last() is some(last) and match result.ending {
    :arrives => routes[last] is some(route) and route.is_empty()
    :dropped => routes[last] is none
    :loops => result.hops[..result.hops.size - 1].has(last)
  }

  // It stops at the first network that's reached twice.
  claim every i in 0..result.hops.size - 1 { not result.hops[..i].has(result.hops[i]) }

  var hops: List<Id> = [source], at = source
  loop {
    invariant hops.first() == some(source) and hops.last() == some(at)

    route = routes[at] else return Trace { hops, ending: :dropped }
    at = route.first() else return Trace { hops, ending: :arrives }
    is_revisited = hops.has(at)
    hops.push(at)
    if is_revisited { return Trace { hops, ending: :loops } }
  }
}

// Whether this is where a network's traffic really goes. Each network hands it to the neighbor
// whose offer it's using, over a link that's up.
spec fn Trace.is_true_of(self, world: World, source: Id) -> Bool {
  @hops.first() == some(source)
    and every hop in @hops { hop < world.routers.size }
    and every i in 1..@hops.size { world.routers[@hops[i - 1]].forwards_to(@hops[i]) }
    and @hops.last() is some(last)
    and match @ending {
      :arrives => world.routers[last].is_origin
      :dropped => world.routers[last].best_route() is none
      :loops => @hops[..@hops.size - 1].has(last)
    }
}

pub spec fn are_current(traces: [Trace], world: World) -> Bool {
  traces.size == world.routers.size
    and every source, trace in traces { trace.is_true_of(world, source) }
}

pub fn follow_all(world: World) -> List<Trace> {
  claim are_current(result, world)

  routes = world.routes()
  List.filled_by(routes.size, source => follow(routes, source))
}

// Once routing has settled, nothing loops. A network that has a route reaches the origin by just
// the path that it was told, and one that has none drops its own traffic.
pub proof fn settled_traffic_arrives(traces: [Trace], world: World, source: Id) {
  require are_current(traces, world), world.is_stable(), source < traces.size

  claim match world.routers[source].best_route() {
    some(route) => traces[source].ending == :arrives and traces[source].hops == [source] + route
    none => traces[source].ending == :dropped and traces[source].hops == [source]
  }

  trace = traces[source]
  last = trace.hops.size - 1
  if last > 0 {
    stays_on_route(trace, world, source, last)

    // Each hop has a shorter route than the one before, so none is reached twice.
    prove every at in 1..last { trace.hops[at] != trace.hops[last] }
  }
}
