// Decides what a change can do ahead of its first mute, so that a route which moves is back sooner.

import ../protocol { Node, max_nodes }
import ./layout { Layout }
import ./registers { Feeds, Notches, Registers }
import ./safety { upstream }
import ./sets { is_subset, lowest, members, only }
import ./wiring { carries, carries_no_more }

// Whether a change moves a route and ends none. A route has moved if the wires that the change
// leaves alone don't join its ends.
pub fn only_moves_routes(layout: Layout, from: Feeds, to: Feeds) -> Bool {
  claim result
    == (carries_no_more(layout, from, to)
      and not carries_no_more(layout, from, wires_in_both(from, to)))

  not joins_every_pair(layout, from, wires_in_both(from, to)) and joins_every_pair(layout, from, to)
}

fn wires_in_both(a: Feeds, b: Feeds) -> Feeds {
  claim every node: Node { result[node] == a[node] & b[node] }

  var both = copy a
  for node in 0..max_nodes { both[node] &= b[node] }
  both
}

// Whether each source and output that are joined by `from` are joined by `to` as well.
fn joins_every_pair(layout: Layout, from: Feeds, to: Feeds) -> Bool {
  claim result == carries_no_more(layout, from, to)

  for output in members(layout.outputs) {
    invariant is_subset(_rest.rest, layout.outputs)
    invariant every source: Node {
      every done: Node {
        if carries(layout, from, source, done) {
          has_bit(_rest.rest, done) or carries(layout, to, source, done)
        }
      }
    }

    ended = upstream(from, only(output)) & layout.sources & ~upstream(to, only(output))
    if ended != 0 {
      prove carries(layout, from, lowest(ended), output)
        and not carries(layout, to, lowest(ended), output)
      return false
    }
  }

  true
}

// Returns the notches that can be set while the old paths still play. They're those of `to`, but an
// amplifier isn't turned up if a route would then be louder than at either end of the change. That
// happens when volume shifts from an amplifier on its old path to one that's only on the new.
pub fn early_notches(layout: Layout, from: Registers, to: Registers) -> Notches {
  var notches = copy from.notches
  for node in members(to.powered) { notches[node] = max(notches[node], to.notches[node]) }
  for node in members(to.powered) {
    if notches[node] == to.notches[node] { continue }

    var early = Registers { ..from, notches }
    early.notches[node] = to.notches[node]
    sources = upstream(from.feeds, only(node)) & layout.sources
    if not members(sources).any(source => swells(layout, source, from, early, to)) {
      notches = early.notches
    }
  }

  notches
}

// Whether some output has the source louder `midway` than at both ends of the change.
fn swells(layout: Layout, source: Node, from: Registers, midway: Registers, to: Registers) -> Bool {
  (before, during, after) = (losses(from, source), losses(midway, source), losses(to, source))
  members(layout.outputs).any(output => during[output] < min(before[output], after[output]))
}

// More than any path can lose.
const unreached: u16 = 0xffff

// The dB that a source has lost as it leaves each node, by its loudest path there.
fn losses(registers: Registers, source: Node) -> [u16; max_nodes] {
  claim never panics

  var lost = [unreached; max_nodes], reached: u64 = 0
  for node in source..max_nodes {
    invariant every done: Node {
      if has_bit(reached, done) { lost[done] <= 63 * node }
    }

    inputs = registers.feeds[node] & reached
    if node != source and inputs == 0 { continue }

    var arriving = if node == source { 0 } else { lost[lowest(inputs)] }
    for input in members(inputs) {
      invariant arriving <= 63 * node

      arriving = min(arriving, lost[input])
    }

    lost[node] = arriving + u16(registers.notches[node])
    reached |= only(node)
  }

  lost
}
