import ../simulator { Part }
import ./demand { Route }
import ./samples { layout_of, mixer, output, source }

// Uses every wire of the chip, and returns the notches. Each route is a source, an output and an
// attenuation. The steady nodes are the first ones, with the given notches.
fn notches_for(parts: [Part], routes: [(Node, Node, u16)], steady: [Notch] = []) -> List<Notch>? {
  chip = layout_of(parts)
  var wires = Flow.new(), old_notches = [Notch(0); max_nodes]
  for node, part in parts {
    for input in part.inputs { wires.toggle(input, node) }
  }

  for node, notch in steady { old_notches[node] = notch }
  wanted =
    Demand(routes.map(((from, to, attenuation)) => Route { source: from, output: to, attenuation }))
  if not can_balance(chip, wires, wanted) { return none }
  copy spread(chip, wires, wanted, sets.below(steady.size), old_notches)[..parts.size]
}

test "attenuation is shared in proportion to the amplifiers' ranges" {
  chain = [source(10), mixer([0], 20), mixer([1]), output(2, 30)]
  expect notches_for(chain, [(0, 3, 0)]) == [0, 0, 0, 0]
  expect notches_for(chain, [(0, 3, 30)]) == [5, 10, 0, 15]
  expect notches_for(chain, [(0, 3, 60)]) == [10, 20, 0, 30]
  expect notches_for(chain, [(0, 3, 61)]) is none
}

test "a shared amplifier takes only what all of its routes can spare" {
  split = [source(40), output(0, 40), output(0, 40)]
  expect notches_for(split, [(0, 1, 40), (0, 2, 3)]) == [3, 37, 0]
  expect notches_for(split, [(0, 1, 44), (0, 2, 3)]) is none
}

test "sources are balanced before they're mixed, and every output gets that balance" {
  mix = [source(20), source(20), mixer([0, 1]), output(2, 20), output(2, 20)]
  expect notches_for(mix, [(0, 3, 4), (1, 3, 10), (0, 4, 14), (1, 4, 20)]) == [2, 8, 0, 2, 12]
  expect notches_for(mix, [(0, 3, 4), (1, 3, 10), (0, 4, 14), (1, 4, 21)]) is none
}

test "three mixes of two sources each have to agree around the ring" {
  ring = [
    source(60),
    source(60),
    source(60),
    mixer([0, 1]),
    mixer([1, 2]),
    mixer([0, 2]),
    output(3, 60),
    output(4, 60),
    output(5, 60),
  ]
  last = each(u16(31), 32, 33)
  found =
    notches_for(ring, [(0, 6, 30), (1, 6, 31), (1, 7, 30), (2, 7, 31), (0, 8, 30), (2, 8, last)])
  expect (found is not none) == (last == 32)
}

test "a route that's playing keeps its notches, unless a new route needs them" {
  split = [source(40), output(0, 40), output(0, 40)]
  expect notches_for(split, [(0, 1, 12), (0, 2, 30)], steady: [2, 10]) == [2, 10, 28]
  expect notches_for(split, [(0, 1, 12), (0, 2, 1)], steady: [2, 10]) == [1, 11, 0]
}
