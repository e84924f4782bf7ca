// Decides whether a write is safe to send. The rules are stated in terms of paths, as the spec
// states them, and the checks on sets of nodes are proved to imply them.

import ../protocol { Node, max_nodes }
import ./pairs { Pairs }
import ./registers { Feeds, Write, feeds_after }
import ./sets { has, is_subset, only }

// This pair is no longer separate, and every other pair is as it was.
pub spec fn lifts_only(was: Pairs, now: Pairs, source: Node, output: Node) -> Bool {
  every from: Node {
    every to: Node {
      has_bit(now[to], from) == (has_bit(was[to], from) and (from != source or to != output))
    }
  }
}

// Each node feeds the next. Power plays no part, since a node that's off may still leak.
pub spec fn is_unmuted_path(feeds: Feeds, path: [Node]) -> Bool {
  path.size >= 1 and every i in 1..path.size { has_bit(feeds[path[i]], path[i - 1]) }
}

pub spec fn joins_separate_pair(feeds: Feeds, separate: Pairs, path: [Node]) -> Bool {
  is_unmuted_path(feeds, path) and has_bit(separate[path[path.size - 1]], path[0])
}

pub spec fn keeps_separate(feeds: Feeds, separate: Pairs) -> Bool {
  every path: List<Node> { not joins_separate_pair(feeds, separate, path) }
}

// No unmuted path leads from the node to an output that has an unmuted input.
pub spec fn is_muted_downstream(feeds: Feeds, outputs: u64, node: Node) -> Bool {
  every path: List<Node> {
    if is_unmuted_path(feeds, path) and path[0] == node {
      not has_bit(outputs, path[path.size - 1]) or feeds[path[path.size - 1]] == 0
    }
  }
}

// The write makes no path between a separate pair. It may leave one that was already there, so that
// a chip which was found leaking can be muted one input at a time.
pub spec fn makes_no_leak(feeds: Feeds, separate: Pairs, write: Write) -> Bool {
  every path: List<Node> {
    if joins_separate_pair(feeds_after(feeds, write), separate, path) {
      is_unmuted_path(feeds, path)
    }
  }
}

pub spec fn makes_no_click(feeds: Feeds, outputs: u64, write: Write) -> Bool {
  match write {
    :select(node, _) | :power_on(node) | :power_off(node) =>
      is_muted_downstream(feeds, outputs, node)
    :mute(_, _) | :unmute(_, _) | :attenuate(_, _) => true
  }
}

// The set has all that feeds its members, so no sound gets into it from outside.
pub spec fn is_closed(feeds: Feeds, set: u64) -> Bool {
  every node: Node {
    if has_bit(set, node) { is_subset(feeds[node], set) }
  }
}

// No node outside the set can be heard.
pub spec fn holds_all_sound(feeds: Feeds, outputs: u64, set: u64) -> Bool {
  is_closed(feeds, set) and every node: Node {
    if has_bit(outputs, node) and feeds[node] != 0 { has_bit(set, node) }
  }
}

pub fn is_safe(feeds: Feeds, outputs: u64, separate: Pairs, write: Write) -> Bool {
  claim if result { makes_no_leak(feeds, separate, write) }
  claim if result { makes_no_click(feeds, outputs, write) }
  claim if write is :mute(_, _) { result }

  match write {
    :mute(_, _) | :attenuate(_, _) => true
    :unmute(_, _) => joins_none(feeds_after(feeds, write), separate)
    :select(node, _) =>
      not has(audible(feeds, outputs), node) and joins_none(feeds_after(feeds, write), separate)
    :power_on(node) | :power_off(node) => not has(audible(feeds, outputs), node)
  }
}

// None of the pairs has an unmuted path.
pub fn joins_none(feeds: Feeds, pairs: Pairs) -> Bool {
  claim if result { keeps_separate(feeds, pairs) }
  claim result == every output: Node { upstream(feeds, only(output)) & pairs[output] == 0 }

  for output in 0..max_nodes {
    if pairs[output] != 0 and upstream(feeds, only(output)) & pairs[output] != 0 { return false }
  }

  true
}

// The nodes that can be heard at some output.
pub fn audible(feeds: Feeds, outputs: u64) -> u64 {
  claim every node: Node {
    has_bit(result, node) or is_muted_downstream(feeds, outputs, node)
  }

  claim holds_all_sound(feeds, outputs, result)
  claim every set: u64 {
    if holds_all_sound(feeds, outputs, set) { is_subset(result, set) }
  }

  var unmuted: u64 = 0
  for node in 0..max_nodes {
    invariant every done in 0..node {
      if has_bit(outputs, done) and feeds[done] != 0 { has_bit(unmuted, done) }
    }

    invariant every set: u64 {
      if holds_all_sound(feeds, outputs, set) { is_subset(unmuted, set) }
    }

    if has(outputs, node) and feeds[node] != 0 { unmuted |= only(node) }
  }

  upstream(feeds, unmuted)
}

// The given nodes, and all that have an unmuted path to one of them.
pub fn upstream(feeds: Feeds, ends: u64) -> u64 {
  claim every path: List<Node> {
    if is_unmuted_path(feeds, path) and has_bit(ends, path[path.size - 1]) {
      has_bit(result, path[0])
    }
  }

  // It has no others, so the checks refuse no write needlessly.
  claim is_subset(ends, result) and is_closed(feeds, result)
  claim every set: u64 {
    if is_subset(ends, set) and is_closed(feeds, set) { is_subset(result, set) }
  }

  claim terminates
  claim never panics

  var reached = ends
  loop {
    decreases ~reached
    invariant ends & ~reached == 0

    // With nodes in signal order, the first pass finds them all and the second confirms it.
    before = reached
    for node in reverse 0..max_nodes {
      invariant before & ~reached == 0

      // It takes in no node that it could do without.
      invariant every set: u64 {
        if is_subset(ends, set) and is_closed(feeds, set) { is_subset(reached, set) }
      }

      invariant every done in node..max_nodes {
        if has_bit(before, done) { feeds[done] & ~reached == 0 }
      }

      if has(reached, node) { reached |= feeds[node] }
    }

    if reached == before { break }
  }

  prove every path: List<Node> {
    if is_unmuted_path(feeds, path) and has_bit(reached, path[path.size - 1]) {
      has_bit(reached, path[0])
    }
  } by {
    path_stays_inside(feeds, reached, path, 0)
  }

  reached
}

// If a set has all that feeds its members, then it has the whole of any path that ends in it.
proof fn path_stays_inside(feeds: Feeds, set: u64, path: [Node], at: Int) {
  require every node in 0..max_nodes {
    if has_bit(set, node) { feeds[node] & ~set == 0 }
  }

  require is_unmuted_path(feeds, path), has_bit(set, path[path.size - 1]), 0 <= at < path.size
  claim has_bit(set, path[at])
  decreases path.size - at

  if at < path.size - 1 { path_stays_inside(feeds, set, path, at + 1) }
}
