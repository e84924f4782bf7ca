// Compares the search with a plain version, which tries every setting of a small chip.

import random
import ../protocol { Node }
import ../simulator { Part }
import ./demand { Route }
import ./routing { Routing }
import ./samples { layout_of, random_parts }
import ./search { find }
import ./sets

// For each node, its inputs that are unmuted or selected.
type Wiring = List<List<Node>>

// Every way to pick one item from each list.
fn combinations<T: Owned + Copy>(options: [List<T>]) -> List<List<T>> {
  var all: List<List<T>> = [[]]
  for choices in options {
    all = all.flat_map(start => choices.map(choice => start + [choice]))
  }

  all
}

fn settings_of(part: Part) -> List<List<Node>> {
  if part.kind is :selector { return part.inputs.map(input => List.filled(1, input)) }

  var subsets: List<List<Node>> = [[]]
  for input in part.inputs { subsets = subsets + subsets.map(subset => subset + [input]) }
  subsets
}

fn paths_to(parts: [Part], wiring: Wiring, node: Node) -> List<List<Node>> {
  if parts[node].kind.role is :source { return [[node]] }
  wiring[node].flat_map(input => paths_to(parts, wiring, input)).map(path => path + [node])
}

// Returns each route's path, if those are the only paths to the outputs.
fn paths_for(parts: [Part], wiring: Wiring, routes: [Route]) -> List<List<Node>>? {
  var paths = List<List<Node>>()
  for node, part in parts {
    if part.kind.role is :output { paths.append(paths_to(parts, wiring, node)) }
  }

  if paths.size != routes.size { return none }
  var ordered = List<List<Node>>()
  for route in routes {
    ordered.push(
      try paths.first_where(path => path[0] == route.source and path.last() == route.output)
    )
  }

  ordered
}

fn has_volumes(routes: [Route], paths: [List<Node>], notches: [Int]) -> Bool {
  for i, route in routes {
    if paths[i].sum(node => notches[node]) != route.attenuation { return false }
  }

  true
}

// Returns the routes' paths in each valid routing.
fn all_answers(parts: [Part], routes: [Route]) -> List<List<List<Node>>> {
  notches = combinations(parts.map(part => List.filled_by(Int(part.range) + 1, notch => notch)))
  wired =
    combinations(parts.map(settings_of)).filter_map(wiring => paths_for(parts, wiring, routes))
  Set.of(wired).keys().filter(paths => notches.any(each => has_volumes(routes, paths, each)))
}

fn path_in(found: Routing, route: Route) -> List<Node> {
  sets.members(found.flow.path(route.source, route.output)).list()
}

test "the search finds a routing just when there is one, and moves nothing needlessly" (seed: u64) {
  set_time_limit(120s)
  var rng = random.new(seed)
  parts = random_parts(edit rng, 3, 4, 2, 2)
  chip = layout_of(parts)
  var playing = List<Route>(), current = Routing {}
  for _ in 0..8 {
    // Each round adds a route, removes one, or changes one's volume.
    next = Route { source: rng.below(3), output: 7 + rng.below(2), attenuation: u16(rng.below(3)) }
    kept = playing.filter(route => route.source != next.source or route.output != next.output)
    routes = if kept.size < playing.size and rng.below(2) == 0 { kept } else { kept + [next] }

    answers = all_answers(parts, routes)
    found = find(chip, routes, current, 10_000) catch e {
      expect answers.is_empty() and e.obstacle != :gave_up
      continue
    }

    wiring = List.filled_by(parts.size, node => sets.members(found.flow.feeds[node]).list())
    paths = try paths_for(parts, wiring, routes)
    expect answers.has(paths)
    expect has_volumes(routes, paths, found.notches.map(notch => Int(notch)))
    for node, part in parts { expect found.notches[node] <= part.range }

    old_paths = kept.map(route => path_in(current, route))
    if answers.any(answer => answer[..kept.size] == old_paths) {
      expect paths[..kept.size] == old_paths
    }

    playing = routes
    current = found
  }
}
