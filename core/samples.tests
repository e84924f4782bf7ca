// Chips for the tests of several modules.

import random
import ../protocol { Link, Node, Notch }
import ../simulator { Part, Simulator }
import ./demand { Route }
import ./layout { Layout, discover }
import ./routing { Current, Routing }
import ./search

pub fn source(range: Notch = 0) -> Part { Part { kind: :playback, range } }

pub fn mixer(take inputs: List<Node>, range: Notch = 0) -> Part {
  Part { kind: :mixer, inputs, range }
}

pub fn selector(take inputs: List<Node>, range: Notch = 0) -> Part {
  Part { kind: :selector, inputs, range }
}

pub fn output(input: Node, range: Notch = 0) -> Part {
  Part { kind: :line_out, inputs: [input], range }
}

pub fn layout_of(parts: [Part]) -> Layout {
  with Link = Simulator.new(copy parts) { discover() }
}

// Searches on a chip that's playing the last routing.
pub fn find_within(layout: Layout, routes: [Route], playing: Routing, max_steps: Size) -> Routing {
  var steps = max_steps
  search.find(layout, routes, Current { heard: playing, last: playing }, edit steps)
}

// Makes a chip whose sources come first and whose outputs come last. Each inner node has up to
// three inputs, and about half of all nodes have an amplifier.
pub fn random_parts(
  edit rng: random.Rng,
  sources: Size,
  inner: Size,
  outputs: Size,
  max_range: Notch,
) -> List<Part> {
  var parts = List<Part>()
  for node in 0..sources + inner + outputs {
    range = u8(rng.below(2) * rng.below(Int(max_range) + 1))
    if node < sources {
      parts.push(source(range))
    } else if node < sources + inner {
      var inputs = List<Node>()
      for _ in 0..3 { inputs.push_unique(rng.below(node)) }
      inputs.sort()
      parts.push(if rng.below(2) == 0 { mixer(inputs, range) } else { selector(inputs, range) })
    } else {
      parts.push(output(sources + rng.below(inner), range))
    }
  }

  parts
}
