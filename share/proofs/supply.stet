// Lemmas about routes.
part of supply

spec fn are_listed(neighbours: Map<Int, List<Int>>, here: Int, there: Int) -> Bool {
  neighbours.get(here) is some(next) and next.has(there)
}

proof fn route_gives_supply(network: Network, closed: [Text], place: Int, route: Route) {
  require network.has_route(closed, place, route.length)
  claim network.has_supply(closed, place)
}

proof fn reservoirs_have_supply(network: Network, closed: [Text]) {
  claim every place in network.reservoirs { network.has_supply(closed, place) } by {
    route_gives_supply(network, closed, place, Route { length: 0 })
  }
}

proof fn supply_spreads(network: Network, closed: [Text], here: Int, there: Int) {
  require network.has_supply(closed, here) and network.joins(closed, here, there)
  claim network.has_supply(closed, there)

  prove every route: Route {
    if network.has_route(closed, here, route.length) { network.has_supply(closed, there) }
  } by {
    route_gives_supply(network, closed, there, Route { length: max(route.length, 0) + 1 })
  }
}

// If a set has every reservoir, and no open pipe leaves it, then nothing outside it has water.
proof fn supply_stays_within(network: Network, closed: [Text], reached: Set<Int>) {
  require is_sealed(network, closed, reached)
  claim every place: Int {
    if network.has_supply(closed, place) { reached.has(place) }
  }

  prove every route: Route, place: Int {
    if network.has_route(closed, place, route.length) { reached.has(place) }
  } by {
    routes_stay_within(network, closed, reached, route.length)
  }
}

spec fn is_sealed(network: Network, closed: [Text], reached: Set<Int>) -> Bool {
  (every place in network.reservoirs { reached.has(place) }) and every a: Int, b: Int {
    if reached.has(a) and network.joins(closed, a, b) { reached.has(b) }
  }
}

proof fn routes_stay_within(network: Network, closed: [Text], reached: Set<Int>, length: Int) {
  require is_sealed(network, closed, reached)
  claim every place: Int {
    if network.has_route(closed, place, length) { reached.has(place) }
  }

  if length > 0 { routes_stay_within(network, closed, reached, length - 1) }
}

// Opening valves never takes water away from a place.
pub proof fn opening_keeps_supply(network: Network, closed: [Text], fewer: [Text]) {
  require every valve: Text {
    if fewer.has(valve) { closed.has(valve) }
  }

  claim every place: Int {
    if network.has_supply(closed, place) { network.has_supply(fewer, place) }
  }

  prove every route: Route, place: Int {
    if network.has_route(closed, place, route.length) { network.has_supply(fewer, place) }
  } by {
    opening_keeps_routes(network, closed, fewer, route.length)
    route_gives_supply(network, fewer, place, route)
  }
}

proof fn opening_keeps_routes(network: Network, closed: [Text], fewer: [Text], length: Int) {
  require every valve: Text {
    if fewer.has(valve) { closed.has(valve) }
  }

  claim every place: Int {
    if network.has_route(closed, place, length) { network.has_route(fewer, place, length) }
  }

  if length > 0 { opening_keeps_routes(network, closed, fewer, length - 1) }
}

pub spec fn have_same_parts(one: Network, other: Network) -> Bool {
  (every id: Int { one.reservoirs.has(id) == other.reservoirs.has(id) })
    and every pipe: Pipe { one.pipes.has(pipe) == other.pipes.has(pipe) }
}

pub proof fn same_parts_same_supply(one: Network, other: Network, closed: [Text]) {
  require have_same_parts(one, other)
  claim every place: Int {
    one.has_supply(closed, place) == other.has_supply(closed, place)
  }

  prove every route: Route, place: Int {
    one.has_route(closed, place, route.length) == other.has_route(closed, place, route.length)
  } by {
    same_parts_same_routes(one, other, closed, route.length)
  }
}

proof fn same_parts_same_routes(one: Network, other: Network, closed: [Text], length: Int) {
  require have_same_parts(one, other)
  claim every place: Int {
    one.has_route(closed, place, length) == other.has_route(closed, place, length)
  }

  prove every a: Int, b: Int { one.joins(closed, a, b) == other.joins(closed, a, b) }

  if length > 0 { same_parts_same_routes(one, other, closed, length - 1) }
}
