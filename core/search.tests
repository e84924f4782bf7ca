import random
import ../fixtures/builders { crossbar }
import ../simulator { Part }
import ./samples { find_within, layout_of, mixer, output, random_parts, selector, source }

fn route(from: Node, to: Node, attenuation: u16 = 0) -> Route {
  Route { source: from, output: to, attenuation }
}

fn find_in(parts: [Part], routes: [Route], current: Routing = Routing {}) -> Routing {
  find_within(layout_of(parts), routes, current, 10_000)
}

fn path_of(found: Routing, from: Node, to: Node) -> List<Node> {
  members(found.flow.path(from, to)).list()
}

// Source 0 can reach output 6 through either of selectors 2 and 3. Source 1 can only use 2.
fn detour() -> List<Part> {
  [source(), source(), selector([0, 1]), selector([0]), selector([2, 3]), output(2), output(4)]
}

test "an earlier route goes the other way round to make room for a later one" {
  alone = find_in(detour(), [route(0, 6)])
  expect path_of(alone, 0, 6) == [0, 2, 4, 6]

  both = find_in(detour(), [route(0, 6), route(1, 5)], alone)
  expect path_of(both, 0, 6) == [0, 3, 4, 6] and path_of(both, 1, 5) == [1, 2, 5]

  // It has no reason to move back.
  expect path_of(find_in(detour(), [route(0, 6)], both), 0, 6) == [0, 3, 4, 6]
}

test "a mixer is shared only by outputs that want all of its sources" {
  chip = [source(), source(), mixer([0, 1]), output(2), output(2)]
  expect find_in(chip, [route(0, 3), route(1, 3), route(0, 4), route(1, 4)]) succeeds
  expect find_in(chip, [route(0, 3), route(1, 4)]) fails Unplaced {
    route: Route { source: 1, output: 4, .. },
    obstacle: :conflict,
  }

  expect find_in(chip, [route(0, 3), route(1, 3), route(0, 4)]) fails Unplaced {
    route: Route { source: 0, output: 4, .. },
    obstacle: :conflict,
  }
}

test "a conflict names the new route, even if it's listed first" {
  chip = [source(), source(), selector([0, 1]), output(2)]
  expect find_in(chip, [route(1, 3), route(0, 3)], find_in(chip, [route(0, 3)])) fails Unplaced {
    route: Route { source: 1, .. },
    obstacle: :conflict,
  }
}

test "unless a route is withdrawn, the one that's named is new or has a new volume" (seed: u64) {
  set_time_limit(120s)
  var rng = random.new(seed), playing = List<Route>(), current = Routing {}
  chip = layout_of(random_parts(edit rng, 2, 3, 4, 6))
  for _ in 0..30 {
    // Each round adds or changes up to two routes, anywhere in the list.
    var routes = copy playing
    for _ in 0..=rng.below(2) {
      next = route(rng.below(2), 5 + rng.below(4), u16(rng.below(2)))
      routes.retain(other => other.source != next.source or other.output != next.output)
      routes.push(next)
    }

    rng.shuffle(edit routes)
    current = find_within(chip, routes, current, 10_000) catch e {
      expect routes.has(e.route) and not playing.has(e.route)
      continue
    }

    playing = routes
  }
}

test "a route takes a longer path if only that one has the amplifiers" {
  chip = [source(), mixer([0], 30), selector([0, 1]), output(2)]
  expect path_of(find_in(chip, [route(0, 3)]), 0, 3) == [0, 2, 3]
  expect path_of(find_in(chip, [route(0, 3, 30)]), 0, 3) == [0, 1, 2, 3]
  expect find_in(chip, [route(0, 3, 31)]) fails Unplaced { obstacle: :too_loud, .. }
}

test "ends that no wires join have no path" {
  chip = [source(), output(0), source()]
  expect find_in(chip, [route(2, 1)]) fails Unplaced { obstacle: :no_path, .. }
}

// A crossbar with one bus too few, and a route for each of its seats.
fn overbooked(seats: Size) -> (List<Part>, List<Route>) {
  (crossbar(seats, seats - 1), List.filled_by(seats, seat => route(seat, 3 * seats - 1 + seat)))
}

test "one route too many is a conflict on a small chip, and uses up the budget on a large one" {
  (ends, expected) = each((4, Obstacle.conflict), (16, Obstacle.gave_up))
  (parts, routes) = overbooked(ends)
  expect find_in(parts, routes[..ends - 1]) succeeds
  expect find_in(parts, routes) fails Unplaced { route: named, obstacle }
    and named == routes[ends - 1]
    and obstacle == expected
}

test "each route and each wire that's tried is a step, and one order gets only part of the steps" {
  chip = layout_of([source(), mixer([0]), output(1)])
  expect find_within(chip, [route(0, 2)], Routing {}, 6) succeeds
  expect find_within(chip, [route(0, 2)], Routing {}, 4) fails Unplaced { obstacle: :gave_up, .. }
}

// Adds a source and as many routes from it as there's room for. Each can go two ways.
fn add_bystanders(edit parts: List<Part>, edit routes: List<Route>) {
  from = parts.size
  parts.push(source())
  while parts.size + 3 <= max_nodes {
    at = parts.size
    parts.extend([mixer([from]), selector([from, at]), output(at + 1)])
    routes.push(route(from, at + 2))
  }
}

test "a bad first choice is undone without trying every arrangement of the routes in between" {
  var parts = detour(), routes: List<Route> = [route(0, 6)]
  add_bystanders(edit parts, edit routes)
  playing = find_in(parts, routes)
  routes.push(route(1, 5))
  expect find_within(layout_of(parts), routes, playing, 600) succeeds
}

test "a first choice that leaves room for either of two later routes, but not both, is undone" {
  var parts = List.filled(3, source()), routes: List<Route> = [route(0, 9)]
  parts.extend([selector([0, 1, 2]), selector([1, 2]), selector([0])])
  parts.extend([selector([3, 5]), selector([3, 4]), selector([3, 4])])
  parts.extend([output(6), output(7), output(8)])
  add_bystanders(edit parts, edit routes)
  routes.extend([route(1, 10), route(2, 11)])
  expect path_of(find_in(parts, routes), 0, 9) == [0, 5, 6, 9]
}

test "trying other orders doesn't let a new route take a playing one's path" {
  // This is the last test's chip, but source 2 could also go by selector 4, which source 3 is
  // using.
  var parts = List.filled(4, source()), routes: List<Route> = [route(3, 16), route(0, 13)]
  parts.extend([selector([2, 3]), selector([3])])
  parts.extend([selector([0, 1, 2]), selector([1, 2]), selector([0])])
  parts.extend([selector([6, 8]), selector([6, 7]), selector([4, 6, 7]), selector([4, 5])])
  parts.extend([output(9), output(10), output(11), output(12)])
  add_bystanders(edit parts, edit routes)
  routes.extend([route(1, 14), route(2, 15)])
  playing = find_in(parts, routes[..1])
  expect path_of(find_in(parts, routes, playing), 3, 16) == [3, 4, 12, 16]
}

test "a new route isn't given up on because the routes that box it in are playing" {
  // Source 0 has to move to selector 5, so that sources 1 and 2 can have selectors 3 and 4.
  var parts = List.filled(3, source()), routes: List<Route> = [route(0, 9)]
  parts.extend([selector([0, 1, 2]), selector([1, 2]), selector([0])])
  parts.extend([selector([3, 5]), selector([3, 4]), selector([3, 4])])
  parts.extend([output(6), output(7), output(8)])
  add_bystanders(edit parts, edit routes)
  routes.push(route(1, 10))
  playing = find_in(parts, routes)
  found = find_in(parts, routes + [route(2, 11)], playing)
  expect path_of(found, 0, 9) == [0, 5, 6, 9] and path_of(found, 2, 11) == [2, 3, 8, 11]
  expect routes[1..].all(
    each => path_of(found, each.source, each.output) == path_of(playing, each.source, each.output)
  )
}

test "a route that a search from silence moved goes back, if there are steps left" {
  // Sources 1 and 2 need selectors 4 and 5, but a withdrawn route leads source 0 to selector 4.
  var parts = List.filled(3, source()), routes: List<Route> = [route(0, 9)]
  parts.extend([selector([0]), selector([0, 1, 2], 6), selector([1, 2])])
  parts.extend([selector([3, 4]), selector([4, 5]), selector([4, 5])])
  parts.extend([output(6), output(7), output(8), output(6)])

  // Source 13 is playing by way of mixer 14, which a search from silence would leave out.
  parts.extend([source(), mixer([13], 6), selector([13, 14]), output(15)])
  playing = find_in(parts, [route(0, 12, 6), route(13, 16, 6)])
  add_bystanders(edit parts, edit routes)
  routes = [route(13, 16)] + routes + [route(1, 10), route(2, 11)]

  // With this budget, the searches in other orders are too short to place every route.
  found = find_within(layout_of(parts), routes, playing, 1900)
  expect routes.all(each => found.plays(each)) and path_of(found, 13, 16) == [13, 14, 15, 16]
}

test "a conflict that only shows with the new route first still names that route" {
  // Sources 0, 1 and 2 have only selectors 3 and 4 between them.
  var parts = List.filled(3, source()), routes: List<Route> = [route(0, 8)]
  parts.extend(List.filled(2, selector([0, 1, 2])) + List.filled(3, selector([3, 4])))
  parts.extend([output(5), output(6), output(7)])
  add_bystanders(edit parts, edit routes)
  routes.push(route(1, 9))
  expect find_in(parts, routes + [route(2, 10)], find_in(parts, routes)) fails Unplaced {
    route: Route { source: 2, .. },
    obstacle: :conflict,
  }
}

test "a new route leaves the amplifiers of a playing one alone" {
  chip = [source(20), output(0, 20), output(0, 60)]
  playing = find_in(chip, [route(0, 2, 16)])
  expect playing.notches[..3] == [4, 0, 12]
  expect find_in(chip, [route(0, 1, 16), route(0, 2, 16)], playing).notches[..3] == [4, 12, 12]
}

// Each route needs one of buses 3 to 6. Source 2 can only have bus 3, which source 0 is on. Source
// 0's next choice is bus 4, which source 1 is on, but it could have bus 6 instead.
fn domino() -> List<Part> {
  List.filled(3, source())
    + List.filled(4, selector([0, 1, 2]))
    + [selector([3, 4, 6]), selector([4, 5]), output(7), output(8), output(3)]
}

test "a route that has to move doesn't push out another that could stay" {
  playing = find_in(domino(), [route(0, 9), route(1, 10)])
  expect path_of(playing, 0, 9) == [0, 3, 7, 9] and path_of(playing, 1, 10) == [1, 4, 8, 10]

  found = find_in(domino(), [route(0, 9), route(1, 10), route(2, 11)], playing)
  expect path_of(found, 0, 9) == [0, 6, 7, 9] and path_of(found, 1, 10) == [1, 4, 8, 10]
}

test "a routing isn't lost if the steps run out while the search looks for a quieter one" {
  // Source 1 has to move too, but source 0 first tries a chain of mixers that leads to bus 3 again.
  var parts = copy domino()[..7]
  parts.extend([mixer([3]), mixer([3, 7]), mixer([3, 7, 8]), mixer([3, 7, 8, 9])])
  parts.extend([selector([3, 4, 10]), selector([4, 5]), output(11), output(12), output(3)])
  chip = layout_of(parts)
  routes = [route(0, 13), route(1, 14), route(2, 15)]
  playing = find_in(parts, routes[..2])

  var was_found = false
  for max_steps in 0..200 {
    found = find_within(chip, routes, playing, max_steps) catch e {
      expect e.obstacle == :gave_up and not was_found
      continue
    }

    was_found = true
    expect routes.all(each => found.plays(each))
  }

  expect was_found
}

test "a search that gives up has used nearly all of its budget, and no more" {
  (parts, routes) = overbooked(16)
  (chip, wanted, silence) = (layout_of(parts), Demand(routes), Current {})
  (playing, max_steps) = (each(0, 14, 15), each(999, 4000))
  var stuck = Search(chip, wanted, routes, silence)
  expect stuck.solve(playing, max_steps) is some(Unplaced { obstacle: :gave_up, .. })
  expect max_steps - 16 < stuck.steps_taken <= max_steps
}
