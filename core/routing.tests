import ./samples { find_within, layout_of, mixer, output, source }

// Sources 0 and 1 are mixed for outputs 3 and 4.
fn shared_mix() -> Layout {
  layout_of([source(), source(), mixer([0, 1]), output(2), output(2)])
}

// Routes the pairs, drops the last, and returns those that still play. Each live wire is a node and
// its input.
fn left_after_drop(pairs: [(Node, Node)], live_wires: [(Node, Node)]) -> List<(Node, Node)> {
  chip = shared_mix()
  routes = pairs.map(((from, to)) => Route { source: from, output: to })
  var found = find_within(chip, routes, Routing {}, 100), live: Feeds = [0; max_nodes]
  for (node, input) in live_wires { live[node] |= only(input) }

  found.drop_routes(chip, routes.last_items(1).map(route => route.ends()), live)
  routes.filter(route => found.plays(route)).map(route => (route.source, route.output))
}

test "a route that has a wire to itself is dropped alone" {
  expect left_after_drop([(0, 3), (1, 3)], [(2, 1)]) == [(0, 3)]
  expect left_after_drop([(0, 3), (0, 4)], [(4, 2)]) == [(0, 3)]
  expect left_after_drop([(0, 3)], []).is_empty()
}

test "a route that shares every wire is dropped without any that the chip is playing" {
  all: List<(Node, Node)> = [(0, 3), (1, 3), (0, 4), (1, 4)]
  expect left_after_drop(all, [(2, 0), (2, 1), (3, 2)]) == [(0, 3), (1, 3)]
  expect left_after_drop(all, [(2, 0), (3, 2), (4, 2)]) == [(0, 3), (0, 4)]

  // After a reset, the other outputs get all of their sources back.
  expect left_after_drop(all, []) == [(0, 3), (1, 3)]
}

test "a chip that says that a source has two paths to an output is heard by one of them" {
  chip = layout_of([source(), mixer([0]), mixer([0, 1]), output(2)])
  registers = Registers { feeds: chip.inputs, powered: chip.all }
  heard = Routing.heard_on(chip, registers, 0)
  expect members(heard.flow.path(0, 3)).list() == [0, 2, 3] and heard.flow.feeds[1] == 0
}
