// Finds where a car can get to by following the arrows.

// A place on an aisle's center line.
pub data Stop { aisle: Size, along: Int }

// A car may drive from one stop straight to the other.
pub data Link { from: Stop, to: Stop }

pub type Routes = Map<Stop, List<Stop>>

pub spec fn is_route(links: [Link], stops: [Stop]) -> Bool {
  stops.size > 0
    and every i in 1..stops.size { links.has(Link { from: stops[i - 1], to: stops[i] }) }
}

pub spec fn is_way_in(links: [Link], entrances: [Stop], stop: Stop, route: [Stop]) -> Bool {
  is_route(links, route) and entrances.has(route[0]) and route[route.size - 1] == stop
}

pub spec fn is_way_out(links: [Link], exits: [Stop], stop: Stop, route: [Stop]) -> Bool {
  is_route(links, route) and route[0] == stop and exits.has(route[route.size - 1])
}

pub spec fn has_every_way_in(links: [Link], entrances: [Stop], found: Routes) -> Bool {
  every stop: Stop {
    every route: List<Stop> {
      if is_way_in(links, entrances, stop, route) { found.has(stop) }
    }
  }
}

pub spec fn has_every_way_out(links: [Link], exits: [Stop], found: Routes) -> Bool {
  every stop: Stop {
    every route: List<Stop> {
      if is_way_out(links, exits, stop, route) { found.has(stop) }
    }
  }
}

// Returns a route from an entrance to each stop that has one.
pub fn ways_in(links: [Link], entrances: [Stop]) -> Routes {
  claim every stop, route in result { is_way_in(links, entrances, stop, route) }
  claim has_every_way_in(links, entrances, result)

  var routes = Routes()
  for stop in entrances { routes[stop] = [stop] }
  loop {
    frontier = links.filter(link => routes.has(link.from) and not routes.has(link.to))
    if frontier.is_empty() { break }
    for link in frontier { routes[link.to] = routes[link.from] + [link.to] }
  }

  prove every stop: Stop {
    every route: List<Stop> {
      if is_way_in(links, entrances, stop, route) { routes.has(stop) }
    }
  } by {
    no_way_in_is_missed(links, routes, route)
  }

  routes
}

// Returns a route to an exit from each stop that has one.
pub fn ways_out(links: [Link], exits: [Stop]) -> Routes {
  claim every stop, route in result { is_way_out(links, exits, stop, route) }
  claim has_every_way_out(links, exits, result)

  var routes = Routes()
  for stop in exits { routes[stop] = [stop] }
  loop {
    frontier = links.filter(link => routes.has(link.to) and not routes.has(link.from))
    if frontier.is_empty() { break }
    for link in frontier { routes[link.from] = [link.from] + routes[link.to] }
  }

  prove every stop: Stop {
    every route: List<Stop> {
      if is_way_out(links, exits, stop, route) { routes.has(stop) }
    }
  } by {
    no_way_out_is_missed(links, routes, route)
  }

  routes
}

proof fn no_way_in_is_missed(links: [Link], found: Routes, route: [Stop]) {
  require is_route(links, route) and found.has(route[0])
  require every link in links {
    if found.has(link.from) { found.has(link.to) }
  }

  claim found.has(route[route.size - 1])

  if route.size > 1 { no_way_in_is_missed(links, found, route[..route.size - 1]) }
}

proof fn no_way_out_is_missed(links: [Link], found: Routes, route: [Stop]) {
  require is_route(links, route) and found.has(route[route.size - 1])
  require every link in links {
    if found.has(link.to) { found.has(link.from) }
  }

  claim found.has(route[0])

  if route.size > 1 { no_way_out_is_missed(links, found, route[1..]) }
}
