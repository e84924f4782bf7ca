// Sets of nodes. A chip's nodes fit in one word, so a set is a u64 with a bit for each.

import ../protocol { Node }

pub fn only(node: Node) -> u64 { u64(1) << node }

pub fn has(set: u64, node: Node) -> Bool { (set >> node) & 1 == 1 }

// The nodes whose numbers are lower than this one's.
pub fn below(node: Node) -> u64 { only(node) - 1 }

pub fn lowest(set: u64) -> Node {
  require set != 0

  set.trailing_zeros()
}

pub spec fn is_subset(part: u64, whole: u64) -> Bool {
  every node: Node {
    if has_bit(part, node) { has_bit(whole, node) }
  }
}

pub spec fn are_apart(a: u64, b: u64) -> Bool {
  every node: Node { not (has_bit(a, node) and has_bit(b, node)) }
}

pub spec fn has_at_most_one(set: u64) -> Bool { set == 0 or set == only(lowest(set)) }

pub proof fn part_has_at_most_one(part: u64, whole: u64) {
  require is_subset(part, whole) and has_at_most_one(whole)
  claim has_at_most_one(part)

  prove part == 0 or part == whole
}

pub type Members { pub readonly rest: u64 }

pub Members is Iterator {
  fn next(edit self) -> Node? {
    claim if result is some(node) {
      has_bit(old @rest, node) and old @rest & below(node) == 0 and @rest == old @rest & ~only(node)
    } else {
      old @rest == 0 and @rest == 0
    }

    if @rest == 0 { return none }
    node = lowest(@rest)
    @rest &= @rest - 1
    node
  }
}

// Goes through a set in signal order, so each node comes after those that can feed it.
pub fn members(set: u64) -> Members { Members { rest: set } }

expect members(only(0) | only(5) | only(63)).list() == [0, 5, 63]
expect members(0).list().is_empty()
expect members(below(3)).list() == [0, 1, 2]
