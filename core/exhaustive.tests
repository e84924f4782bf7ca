// Compares the search with a plain version, which tries every setting of a small chip.

import random
import ../protocol { Node }
import ../simulator { Part }
import ./demand { Route }
import ./routing { Current, Held, Routing }
import ./samples { find_within, layout_of, random_parts }
import ./search
import ./sets

// For each node, its inputs that are unmuted or selected.
type Wiring = List<List<Node>>

// Every way to pick one item from each list.
fn combinations<T: Owned + Copy>(options: [List<T>]) -> List<List<T>> {
  var all: List<List<T>> = [[]]
  for choices in options {
    all = all.flat_map(start => choices.map(choice => start + [choice]))
  }

  all
}

fn settings_of(part: Part) -> List<List<Node>> {
  if part.kind is :selector { return part.inputs.map(input => List.filled(1, input)) }

  var subsets: List<List<Node>> = [[]]
  for input in part.inputs { subsets = subsets + subsets.map(subset => subset + [input]) }
  subsets
}

fn paths_to(parts: [Part], wiring: Wiring, node: Node) -> List<List<Node>> {
  if parts[node].kind.role is :source { return [[node]] }
  wiring[node].flat_map(input => paths_to(parts, wiring, input)).map(path => path + [node])
}

// Returns each route's path, if those are the only paths to the outputs.
fn paths_for(parts: [Part], wiring: Wiring, routes: [Route]) -> List<List<Node>>? {
  var paths = List<List<Node>>()
  for node, part in parts {
    if part.kind.role is :output { paths.append(paths_to(parts, wiring, node)) }
  }

  if paths.size != routes.size { return none }
  var ordered = List<List<Node>>()
  for route in routes {
    ordered.push(
      try paths.first_where(path => path[0] == route.source and path.last() == route.output)
    )
  }

  ordered
}

fn has_volumes(routes: [Route], paths: [List<Node>], notches: [Int]) -> Bool {
  for i, route in routes {
    if paths[i].sum(node => notches[node]) != route.attenuation { return false }
  }

  true
}

// Returns the routes' paths in each valid routing.
fn all_answers(parts: [Part], routes: [Route]) -> List<List<List<Node>>> {
  notches = combinations(parts.map(part => List.filled_by(Int(part.range) + 1, notch => notch)))
  wired =
    combinations(parts.map(settings_of)).filter_map(wiring => paths_for(parts, wiring, routes))
  Set.of(wired).keys().filter(paths => notches.any(each => has_volumes(routes, paths, each)))
}

fn path_in(found: Routing, route: Route) -> List<Node> {
  sets.members(found.flow.path(route.source, route.output)).list()
}

test "the search finds a routing just when there is one, and moves nothing needlessly" (seed: u64) {
  set_time_limit(120s)
  var rng = random.new(seed)
  parts = random_parts(edit rng, 3, 4, 2, 2)
  chip = layout_of(parts)
  var playing = List<Route>(), current = Routing {}
  for _ in 0..8 {
    // Each round adds a route, removes one, or changes one's volume.
    next = Route { source: rng.below(3), output: 7 + rng.below(2), attenuation: u16(rng.below(3)) }
    kept = playing.filter(route => route.source != next.source or route.output != next.output)
    routes = if kept.size < playing.size and rng.below(2) == 0 { kept } else { kept + [next] }

    answers = all_answers(parts, routes)
    found = find_within(chip, routes, current, 10_000) catch e {
      expect answers.is_empty() and e.obstacle != :gave_up
      continue
    }

    wiring = List.filled_by(parts.size, node => sets.members(found.flow.feeds[node]).list())
    paths = try paths_for(parts, wiring, routes)
    expect answers.has(paths)
    expect has_volumes(routes, paths, found.notches.map(notch => Int(notch)))
    for node, part in parts { expect found.notches[node] <= part.range }

    old_paths = kept.map(route => path_in(current, route))
    if answers.any(answer => answer[..kept.size] == old_paths) {
      expect paths[..kept.size] == old_paths
    }

    playing = routes
    current = found
  }
}

// The paths that reach the outputs in one setting of a chip.
type Paths = List<List<Node>>

fn is_path_of(path: [Node], route: Route) -> Bool {
  path[0] == route.source and path.last() == route.output
}

fn all_settings(parts: [Part]) -> List<Paths> {
  outputs =
    List<Node>.filled_by(parts.size, node => node).filter(node => parts[node].kind.role is :output)
  wirings = combinations(parts.map(settings_of))
  Set.of(wirings.map(wiring => outputs.flat_map(node => paths_to(parts, wiring, node)))).keys()
}

// The settings that play some of the routes, each once and at its volume, and nothing else.
fn valid_settings(parts: [Part], settings: [Paths], routes: [Route]) -> List<Paths> {
  notches = combinations(parts.map(part => List.filled_by(Int(part.range) + 1, notch => notch)))
  settings.filter(paths => {
    played = paths.filter_map(path => routes.first_where(route => is_path_of(path, route)))
    Set.of(played).size == paths.size and notches.any(each => has_volumes(played, paths, each))
  })
}

fn has_all(paths: Paths, routes: [Route]) -> Bool {
  routes.all(route => paths.any(path => is_path_of(path, route)))
}

fn fits(valid: [Paths], routes: [Route]) -> Bool { valid.any(paths => has_all(paths, routes)) }

fn has_same_ends(a: Route, b: Route) -> Bool { a.source == b.source and a.output == b.output }

// The routes that have priorities, in the order that they have their turns.
fn turns(routes: [Route], playing: [Route]) -> List<Route> {
  var order = List<Route>()
  for priority in reverse 1..=3 {
    var as_asked = List<Route>(), at_another = List<Route>(), silent = List<Route>()
    for route in routes.filter(route => route.priority == priority) {
      match playing.first_where(other => has_same_ends(route, other)) {
        some(other) if other.attenuation == route.attenuation => as_asked.push(route)
        some(_) => at_another.push(route)
        none => silent.push(route)
      }
    }

    order.append(as_asked + at_another + silent)
  }

  order
}

// Why a route doesn't fit with those `ahead` of it that play.
fn hold_for(route: Route, ahead: [Route], settings: [Paths], valid: [Paths]) -> Held {
  if not fits(settings, [route]) { return Held { route, obstacle: :no_path } }
  if not fits(valid, [route]) { return Held { route, obstacle: :too_loud } }

  var beside: List<Route> = [route]
  for rival in ahead {
    beside.push(rival)
    if not fits(valid, beside) { return Held { route, obstacle: :conflict, rival } }
  }

  panic("the route fits")
}

// Withdraws or changes up to three routes, or adds them anywhere in the list.
fn edited(edit rng: random.Rng, take routes: List<Route>) -> List<Route> {
  for _ in 0..=rng.below(3) {
    priority: Int? = if rng.below(4) == 0 { none } else { 1 + rng.below(3) }
    attenuation = u16(rng.below(2) * rng.below(3))
    next = Route { source: rng.below(3), output: 7 + rng.below(3), attenuation, priority }
    routes.retain(route => not has_same_ends(route, next))
    if rng.below(6) > 0 { routes.insert(rng.below(routes.size + 1), next) }
  }

  routes
}

// No route that moved could have stayed, beside those that did.
fn expect_no_needless_move(valid: [Paths], played: [Route], paths: Paths, before: Routing) {
  old_paths = played.map(route => path_in(before, route)).filter(path => not path.is_empty())
  stayed = old_paths.filter(path => paths.has(path))
  for moved in old_paths.filter(path => not paths.has(path)) {
    expect not valid.any(
      other => has_all(other, played) and (stayed + [moved]).all(path => other.has(path))
    )
  }
}

test "routes play, are held and move just as trying every setting says" (seed: u64) {
  set_time_limit(120s)
  var rng = random.new(seed)
  parts = random_parts(edit rng, 3, 4, 3, 2)
  (chip, settings) = (layout_of(parts), all_settings(parts))
  var standing = List<Route>(), playing = List<Route>(), current = Routing {}
  for _ in 0..16 {
    routes = edited(edit rng, standing)
    valid = valid_settings(parts, settings, routes)
    var ahead = routes.filter(route => route.priority is none)
    found = find_within(chip, routes, current, 50_000) catch e {
      expect not fits(valid, ahead) and ahead.has(e.route) and e.obstacle != :gave_up
      continue
    }

    var held = List<Held>()
    for route in turns(routes, playing) {
      if fits(valid, ahead + [route]) {
        ahead.push(route)
      } else {
        held.push(hold_for(route, ahead, settings, valid))
      }
    }

    expect found.held.size == held.size and held.all(each => found.held.has(each))
    wiring = List.filled_by(parts.size, node => sets.members(found.flow.feeds[node]).list())
    paths = try paths_for(parts, wiring, ahead)
    expect has_volumes(ahead, paths, found.notches.map(notch => Int(notch)))

    expect_no_needless_move(valid, ahead, paths, current)
    (standing, playing, current) = (routes, ahead, found)
  }
}

test "however few the steps, a route is only held for a true reason, and stays if it can" (
  seed: u64,
) {
  set_time_limit(120s)
  var rng = random.new(seed)
  parts = random_parts(edit rng, 3, 4, 3, 2)
  (chip, settings) = (layout_of(parts), all_settings(parts))
  var standing = List<Route>(), playing = List<Route>(), current = Routing {}
  for _ in 0..16 {
    routes = edited(edit rng, standing)
    valid = valid_settings(parts, settings, routes)
    var ahead = routes.filter(route => route.priority is none)
    found = find_within(chip, routes, current, rng.below(10 << rng.below(5))) catch e {
      expect ahead.has(e.route) and (e.obstacle == :gave_up or not fits(valid, ahead))
      continue
    }

    wiring = List.filled_by(parts.size, node => sets.members(found.flow.feeds[node]).list())
    played = routes.filter(route => not found.held.any(held => held.route == route))
    paths = try paths_for(parts, wiring, played)
    expect has_volumes(played, paths, found.notches.map(notch => Int(notch)))
    expect ahead.all(route => played.has(route))

    for route in turns(routes, playing) {
      held = found.held.first_where(held => held.route == route) else {
        ahead.push(route)
        continue
      }

      if held.obstacle is :gave_up {
        // It couldn't have stayed, beside the others as they are.
        old_path = path_in(current, route)
        expect held.rival is none
          and not valid.any(other => (paths + [old_path]).all(path => other.has(path)))
      } else {
        exact = hold_for(route, ahead, settings, valid)
        expect held == exact or held == Held { ..exact, rival: none }
      }
    }

    (standing, playing, current) = (routes, played, found)
  }
}

test "if the chip doesn't have the last routing, what's heard goes first and stays if it can" (
  seed: u64,
) {
  set_time_limit(120s)
  var rng = random.new(seed)
  parts = random_parts(edit rng, 3, 4, 3, 2)
  (chip, settings) = (layout_of(parts), all_settings(parts))
  var standing = List<Route>(), last = Routing {}
  for _ in 0..16 {
    other = edited(edit rng, standing)
    heard = find_within(chip, other, last, 50_000) catch _ { continue }
    current = Current { heard, last }
    is_keeping = rng.below(2) == 0
    routes = if is_keeping {
      standing.filter(route => heard.joins(route) or last.joins(route))
    } else {
      edited(edit rng, if rng.below(2) == 0 { standing } else { other })
    }

    // However few the steps, the essential routes of the last routing are kept.
    var few: Size = rng.below(2) * rng.below(20)
    in_last = standing.filter(route => last.joins(route))
    kept = search.keep(chip, in_last, current, edit few)
    expect in_last.all(route => route.priority is not none or kept.plays(route))

    var steps: Size = 50_000
    found = if is_keeping {
      search.keep(chip, routes, current, edit steps)
    } else {
      search.find(chip, routes, current, edit steps) catch _ { continue }
    }

    valid = valid_settings(parts, settings, routes)
    var played = List<Route>()
    for route in routes.sorted_by(route => (-(route.priority else 256), tier(route, current))) {
      if fits(valid, played + [route]) { played.push(route) }
    }

    wiring = List.filled_by(parts.size, node => sets.members(found.flow.feeds[node]).list())
    paths = try paths_for(parts, wiring, played)
    expect has_volumes(played, paths, found.notches.map(notch => Int(notch)))
    expect_no_needless_move(valid, played, paths, heard)
    (standing, last) = (routes, found)
  }
}

fn tier(route: Route, current: Current) -> Int {
  if current.heard.plays(route) { return 0 }
  if current.heard.joins(route) { return 1 }
  if current.last.plays(route) { return 2 }
  if current.last.joins(route) { 3 } else { 4 }
}

// Each set of the routes that can play together at their volumes, as a bit for each. The others may
// be heard too, at any volume, but nothing else may.
fn sets_that_fit(parts: [Part], settings: [Paths], routes: [Route]) -> List<u64> {
  notches = combinations(parts.map(part => List.filled_by(Int(part.range) + 1, notch => notch)))
  var found = Set<u64>()
  for paths in settings {
    played = paths.filter_map(path => routes.find_where(route => is_path_of(path, route)))
    if Set.of(played).size != paths.size { continue }

    for each in notches {
      var set: u64 = 0
      for i, at in played {
        if paths[i].sum(node => each[node]) == routes[at].attenuation { set |= u64(1) << at }
      }

      found.add(set)
    }
  }

  found.keys()
}

// Some of the other routes fit together, and don't if this one joins them.
fn has_a_part(at: Size, fitting: [u64]) -> Bool {
  fitting.any(set => {
    with_it = set | (u64(1) << at)
    not fitting.any(other => with_it & ~other == 0)
  })
}

test "however many routes change at once, the one that's named has a part in the conflict" (
  seed: u64,
) {
  set_time_limit(120s)
  var rng = random.new(seed)
  parts = random_parts(edit rng, 3, 4, 3, 2)
  (chip, settings) = (layout_of(parts), all_settings(parts))

  // The fullest settings share the most wires.
  full = settings
    .filter(paths => Set.of(paths.map(path => (path[0], path.last()))).size == paths.size)
    .sorted_by(paths => -paths.size)
  for _ in 0..10 {
    playing = full[rng.below(min(full.size, 8))].map(path => Route {
      source: path[0],
      output: path[path.size - 1],
    })

    current = find_within(chip, playing, Routing {}, 50_000)

    // Each change is to one route, or to all of a source's or an output's.
    var routes = copy playing
    for _ in 0..2 + rng.below(3) {
      next = Route {
        source: rng.below(3),
        output: 7 + rng.below(3),
        attenuation: u16(rng.below(3)),
      }

      kind = rng.below(8)
      for edit route in routes {
        is_alike = if kind == 0 { route.source == next.source } else { route.output == next.output }
        if kind < 2 and is_alike { route.attenuation = next.attenuation }
      }

      if kind >= 2 { routes.retain(route => not has_same_ends(route, next)) }
      if kind >= 3 { routes.push(next) }
    }

    rng.shuffle(edit routes)
    routes.retain(route => find_within(chip, [route], Routing {}, 50_000).plays(route) catch _ {
      false
    })

    _ = find_within(chip, routes, current, 50_000) catch e {
      expect e.obstacle == :conflict
      expect has_a_part(try routes.find(e.route), sets_that_fit(parts, settings, routes))

      // A new volume isn't named if putting back another would do, and putting back this wouldn't.
      cures = routes.filter(route => current.joins(route)).filter(route => {
        put_back =
          routes.map(each => if each == route { Route { ..each, attenuation: 0 } } else { each })
        fits(valid_settings(parts, settings, put_back), put_back)
      })

      expect cures.is_empty() or cures.has(e.route) or not current.joins(e.route)
    }
  }
}
