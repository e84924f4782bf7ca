// A source and an output, as the ends of a route or a request, or as a pair that's declared
// separate.

import ../protocol { Node, max_nodes }
import ./sets { has, members, only }

pub data Pair { source: Node, output: Node }

// A set of pairs. For each output, it has a set of sources.
pub type Pairs = [u64; max_nodes]

pub const no_pairs: Pairs = [0; max_nodes]

pub fn Pair.is_in(self, pairs: Pairs) -> Bool { has(pairs[@output], @source) }

pub fn add_pair(edit pairs: Pairs, pair: Pair) { pairs[pair.output] |= only(pair.source) }

// They're in the order of their outputs, and then of their sources.
pub fn list_pairs(pairs: Pairs) -> List<Pair> {
  var list = List<Pair>()
  for output in 0..max_nodes {
    for source in members(pairs[output]) { list.push(Pair { source, output }) }
  }

  list
}
