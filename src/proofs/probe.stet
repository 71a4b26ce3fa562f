// Lemmas for the claims in probe.stet.
part of probe

// In stable routing, the rest of a network's route is its next hop's route.
proof fn next_hop_agrees(world: World, id: Id, next: Id) {
  require world.is_stable(), id < world.routers.size, next < world.routers.size
  require world.routers[id].forwards_to(next)

  claim world.routers[next].best_route() is some(rest)
    and world.routers[id].best_route() is some(route)
    and route == [next] + rest
}

// So at each hop, what has been crossed and what's left add up to the source's route.
proof fn stays_on_route(trace: Trace, world: World, source: Id, at: Size) {
  require world.is_stable(), trace.is_true_of(world, source), 1 <= at < trace.hops.size
  decreases at

  claim world.routers[trace.hops[at]].best_route() is some(rest)
    and world.routers[source].best_route() is some(route)
    and route == trace.hops[1..at + 1] + rest

  next_hop_agrees(world, trace.hops[at - 1], trace.hops[at])
  if at > 1 { stays_on_route(trace, world, source, at - 1) }
}
