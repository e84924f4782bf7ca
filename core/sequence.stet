// Puts the writes that change a routing in an order that neither leaks nor clicks.
//
// It mutes, then adjusts, and then unmutes. While it mutes, every audible path is one that the chip
// began with, and from then on every audible path is one that it ends with. So no state in between
// joins a pair that both ends keep apart. If it moves a route and ends none, no mute is urgent, so
// it gets ready first, with writes that change no path.

import ../protocol { Node, max_nodes }
import ./layout { Layout }
import ./moves { early_notches, only_moves_routes }
import ./registers { Feeds, Notches, Registers, Write, feeds_after }
import ./safety { audible, holds_all_sound, is_closed, upstream }
import ./sets { are_apart, below, has, has_at_most_one, is_subset, lowest, members, only }

// Settings that a change can aim for. They use the chip's own wires, both ends of each have power,
// and a selector that has power is on one input.
pub spec fn is_goal(layout: Layout, to: Registers) -> Bool {
  layout.has_wires(to.feeds) and every node: Node {
    is_subset(to.feeds[node], to.powered)
      and (has_bit(to.powered, node) or to.feeds[node] == 0)
      and if has_bit(layout.selectors & to.powered, node) {
        to.feeds[node] != 0 and has_at_most_one(to.feeds[node])
      }
  }
}

// Whatever reaches an output also reaches it in the goal.
pub spec fn plays_part_of(feeds: Feeds, goal: Feeds, outputs: u64) -> Bool {
  every output: Node {
    if has_bit(outputs, output) {
      is_subset(upstream(feeds, only(output)), upstream(goal, only(output)))
    }
  }
}

// Nobody hears the write click, and if it adds a feed, what plays after it is part of the goal.
pub spec fn is_quiet_step(layout: Layout, feeds: Feeds, goal: Feeds, write: Write) -> Bool {
  match write {
    :mute(_, _) | :attenuate(_, _) => true
    :unmute(node, input) => has_bit(layout.inputs[node], input)
      and plays_part_of(feeds_after(feeds, write), goal, layout.outputs)
    :select(node, input) => has_bit(layout.inputs[node], input)
      and not has_bit(audible(feeds, layout.outputs), node)
      and plays_part_of(feeds_after(feeds, write), goal, layout.outputs)
    :power_on(node) | :power_off(node) => not has_bit(audible(feeds, layout.outputs), node)
  }
}

pub spec fn feeds_after_all(start: Feeds, writes: [Write]) -> Feeds {
  last = writes.last() else return start
  feeds_after(feeds_after_all(start, writes[..writes.size - 1]), last)
}

pub spec fn is_quiet_change(layout: Layout, start: Feeds, goal: Feeds, writes: [Write]) -> Bool {
  every at, write in writes {
    is_quiet_step(layout, feeds_after_all(start, writes[..at]), goal, write)
  }
}

spec fn is_rewiring(write: Write) -> Bool { write is :mute(_, _) | :select(_, _) | :unmute(_, _) }

// Nothing else comes between the mutes, selector moves and unmutes, so no silence has anything
// else.
spec fn rewires_in_one_run(writes: [Write]) -> Bool {
  every first, a in writes {
    every last, b in writes {
      if is_rewiring(a) and is_rewiring(b) {
        every at in first..last { is_rewiring(writes[at]) }
      }
    }
  }
}

// The list has only grown, and either all of the new writes rewire the chip or none does.
spec fn grew_by(was: [Write], now: [Write], rewiring: Bool) -> Bool {
  was.size <= now.size and every at, write in now {
    if at < was.size { write == was[at] } else { is_rewiring(write) == rewiring }
  }
}

spec fn spares(write: Write, feeds: Feeds) -> Bool {
  not (write is :mute(node, input) and has_bit(feeds[node], input))
}

// None of these nodes has to be turned on, and each selector among them stays on another of them.
// That's true of the path of any route that's playing and doesn't move.
spec fn stays_put(layout: Layout, from: Registers, to: Registers, nodes: u64) -> Bool {
  is_subset(nodes, from.powered) and every node: Node {
    if has_bit(nodes & layout.selectors, node) {
      from.feeds[node] == to.feeds[node] and is_subset(from.feeds[node], nodes)
    }
  }
}

// A route that doesn't move is never muted.
spec fn mutes_no_still_path(
  layout: Layout,
  from: Registers,
  to: Registers,
  writes: [Write],
) -> Bool {
  opaque

  every path: u64 {
    every write in writes {
      if stays_put(layout, from, to, path) and write is :mute(node, input) {
        not (has_bit(path, node) and has_bit(path & from.feeds[node] & to.feeds[node], input))
      }
    }
  }
}

// The writes so far, and the feeds that they leave.
type Plan {
  layout: read Layout,
  from: read Registers,
  to: read Registers,
  during: read Feeds,
  writes: List<Write> = [],
  feeds: ProofOnly<Feeds>,
}
  claim @feeds == feeds_after_all(@from.feeds, @writes)
  claim is_quiet_change(@layout, @from.feeds, @to.feeds, @writes)
  claim every write in @writes { spares(write, @during) }

// Returns the writes that take the chip from one state to another. The nodes in use are those that
// `to` powers. The others are muted and turned off, and their selectors and amplifiers are left
// alone, since nobody can hear them.
pub fn writes_between(layout: Layout, from: Registers, to: Registers) -> List<Write> {
  proved require layout.has_wires(from.feeds) and is_goal(layout, to)

  claim never panics
  claim is_quiet_change(layout, from.feeds, to.feeds, result)
  claim plays_part_of(feeds_after_all(from.feeds, result), to.feeds, layout.outputs)
  claim every node: Node {
    feeds_after_all(from.feeds, result)[node]
      == if has_bit(layout.selectors & ~to.powered, node) {
        from.feeds[node]
      } else {
        to.feeds[node]
      }
  }

  claim mutes_no_still_path(layout, from, to, result)

  // The exception is a chip that was found with a node unmuted and off, which has to wake muted.
  claim if only_moves_routes(layout, from.feeds, to.feeds)
      and is_subset(audible(from.feeds, layout.outputs), from.powered) {
    rewires_in_one_run(result)
  }

  moving = selectors_to_move(layout, from, to)
  waking = to.powered & ~from.powered
  during = feeds_during_change(layout, from, to, moving | waking)
  spec heard = audible(during, layout.outputs) & to.powered
  prove is_confined(during, to.feeds, layout.outputs, heard)

  var plan = Plan { layout, from, to, during, feeds: proof_only(from.feeds) }
  gets_ready = only_moves_routes(layout, from.feeds, to.feeds)

  // A node that can be heard would click, so it has to wait for its mute.
  waking_early = if gets_ready { waking & ~audible(from.feeds, layout.outputs) } else { 0 }
  ready = if gets_ready { early_notches(layout, from, to) } else { from.notches }
  plan.switch_power(waking_early)
  plan.adjust_amplifiers(from.notches, ready)

  // Outputs are muted before the mixers that feed them, and unmuted after, so that each starts or
  // stops in one step.
  plan.mute()
  plan.select(moving, proof_only(heard))
  prove if gets_ready and is_subset(audible(from.feeds, layout.outputs), from.powered) {
    waking & ~waking_early == 0
  }

  plan.switch_power(waking & ~waking_early)
  if not gets_ready { plan.adjust_amplifiers(ready, to.notches) }
  plan.unmute()

  // Any that are left only go up. A route is better back too quiet than kept silent for them.
  if gets_ready { plan.adjust_amplifiers(ready, to.notches) }

  // Nobody is waiting for these, so they come after the sound is back.
  proof confined_plays_part(plan.feeds, to.feeds, layout.outputs, to.powered)
  plan.switch_power(from.powered & ~to.powered)
  prove plan.feeds == feeds_after_all(from.feeds, plan.writes)
  proof still_paths_are_spared(layout, from, to, moving | waking, during, plan.writes)
  plan.writes
}

fn Plan.add(edit self, write: Write) {
  proved require is_quiet_step(@layout, @feeds, @to.feeds, write) and spares(write, @during)
  claim @feeds == feeds_after(old @feeds, write)
  claim @writes == old @writes + [write]

  @writes.push(write)
  @feeds = proof_only(feeds_after(@feeds, write))
}

fn Plan.mute(edit self) {
  proved require @feeds == @from.feeds
  proved require every node: Node { is_subset(@during[node], @feeds[node]) }
  claim @feeds == @during and grew_by(old @writes, @writes, rewiring: true)

  for node in reverse 0..max_nodes {
    invariant grew_by(old @writes, @writes, rewiring: true)
    invariant every other: Node {
      @feeds[other] == if other < node { @from.feeds[other] } else { @during[other] }
    }

    spec before = @feeds
    for input in members(@from.feeds[node] & ~@during[node]) {
      invariant every other: Node { other == node or @feeds[other] == before[other] }
      invariant @feeds[node] == @during[node] | _rest.rest and @during[node] & _rest.rest == 0

      @add(:mute(node, input))
    }
  }
}

// The moving selectors are all outside `heard`, so nothing that plays changes.
fn Plan.select(edit self, moving: u64, heard: ProofOnly<u64>) {
  proved require is_goal(@layout, @to) and is_subset(moving, @layout.selectors & @to.powered)
  proved require is_confined(@feeds, @to.feeds, @layout.outputs, heard) and heard & moving == 0
  claim is_confined(@feeds, @to.feeds, @layout.outputs, heard)
  claim grew_by(old @writes, @writes, rewiring: true)
  claim every node: Node {
    @feeds[node] == if has_bit(moving, node) { @to.feeds[node] } else { old @feeds[node] }
  }

  for node in members(moving) {
    invariant grew_by(old @writes, @writes, rewiring: true)
    invariant is_subset(_rest.rest, moving)
    invariant is_confined(@feeds, @to.feeds, @layout.outputs, heard)
    invariant every other: Node {
      @feeds[other]
        == if has_bit(moving & ~_rest.rest, other) { @to.feeds[other] } else { old @feeds[other] }
    }

    write = Write.select(node, lowest(@to.feeds[node]))
    proof confined_plays_part(feeds_after(@feeds, write), @to.feeds, @layout.outputs, heard)
    @add(write)
  }
}

fn Plan.switch_power(edit self, nodes: u64) {
  proved require audible(@feeds, @layout.outputs) & nodes == 0
  claim @feeds == old @feeds and grew_by(old @writes, @writes, rewiring: false)
  claim if nodes == 0 { @writes == old @writes }

  for node in members(nodes) {
    invariant is_subset(_rest.rest, nodes) and @feeds == old @feeds

    @add(if has(@to.powered, node) { :power_on(node) } else { :power_off(node) })
  }
}

// Amplifiers go down before any goes up, so a route that plays throughout may dip but never swells.
fn Plan.adjust_amplifiers(edit self, from: Notches, to: Notches) {
  claim @feeds == old @feeds and grew_by(old @writes, @writes, rewiring: false)

  for node in members(@to.powered) {
    if to[node] > from[node] { @add(:attenuate(node, to[node])) }
  }

  for node in members(@to.powered) {
    if to[node] < from[node] { @add(:attenuate(node, to[node])) }
  }
}

fn Plan.unmute(edit self) {
  proved require is_goal(@layout, @to)
  proved require is_confined(@feeds, @to.feeds, @layout.outputs, @to.powered)
  proved require every node: Node {
    has_bit(@layout.selectors, node)
      or (@feeds[node] == @during[node] and is_subset(@during[node], @to.feeds[node]))
  }

  claim is_confined(@feeds, @to.feeds, @layout.outputs, @to.powered)
  claim grew_by(old @writes, @writes, rewiring: true)
  claim every node: Node {
    @feeds[node]
      == if has_bit(@layout.selectors, node) { old @feeds[node] } else { @to.feeds[node] }
  }

  for node in 0..max_nodes {
    invariant is_confined(@feeds, @to.feeds, @layout.outputs, @to.powered)
    invariant every other: Node {
      @feeds[other]
        == if other >= node or has_bit(@layout.selectors, other) {
          old @feeds[other]
        } else {
          @to.feeds[other]
        }
    }

    if has(@layout.selectors, node) { continue }

    spec before = @feeds
    for input in members(@to.feeds[node] & ~@during[node]) {
      invariant every other: Node { other == node or @feeds[other] == before[other] }
      invariant is_subset(_rest.rest, @to.feeds[node])
        and @feeds[node] == @to.feeds[node] & ~_rest.rest
      invariant is_confined(@feeds, @to.feeds, @layout.outputs, @to.powered)

      write = Write.unmute(node, input)
      proof confined_plays_part(feeds_after(@feeds, write), @to.feeds, @layout.outputs, @to.powered)
      @add(write)
    }
  }
}

fn selectors_to_move(layout: Layout, from: Registers, to: Registers) -> u64 {
  claim is_subset(result, layout.selectors & to.powered)
  claim every node: Node {
    if has_bit(layout.selectors & to.powered, node) {
      has_bit(result, node) == (from.feeds[node] != to.feeds[node])
    }
  }

  in_use = layout.selectors & to.powered
  var moving: u64 = 0
  for node in members(in_use) {
    invariant is_subset(moving | _rest.rest, in_use)
    invariant every done: Node {
      has_bit(moving, done)
        == (has_bit(in_use & ~_rest.rest, done) and from.feeds[done] != to.feeds[done])
    }

    if from.feeds[node] != to.feeds[node] { moving |= only(node) }
  }

  moving
}

// None of these nodes clicks, and no selector among them can pass on a click from outside.
spec fn is_calm(layout: Layout, feeds: Feeds, clicking: u64, nodes: u64) -> Bool {
  are_apart(nodes, clicking) and every node: Node {
    if has_bit(nodes & layout.selectors, node) { is_subset(feeds[node], nodes) }
  }
}

// Each wire between two of these nodes is still there.
spec fn keeps_wires(was: Feeds, now: Feeds, nodes: u64) -> Bool {
  every node: Node {
    if has_bit(nodes, node) { is_subset(was[node] & nodes, now[node]) }
  }
}

spec fn keeps_calm_wires(
  layout: Layout,
  from: Registers,
  to: Registers,
  clicking: u64,
  during: Feeds,
) -> Bool {
  opaque

  every nodes: u64 {
    every node: Node {
      if is_calm(layout, from.feeds, clicking, nodes) and has_bit(nodes, node) {
        is_subset(from.feeds[node] & to.feeds[node] & nodes, during[node])
      }
    }
  }
}

proof fn still_paths_are_spared(
  layout: Layout,
  from: Registers,
  to: Registers,
  clicking: u64,
  during: Feeds,
  writes: [Write],
) {
  require keeps_calm_wires(layout, from, to, clicking, during)
  require every write in writes { spares(write, during) }
  require every node: Node {
    if has_bit(clicking & from.powered, node) {
      has_bit(layout.selectors, node) and from.feeds[node] != to.feeds[node]
    }
  }

  claim mutes_no_still_path(layout, from, to, writes)

  prove every path: u64 {
    if stays_put(layout, from, to, path) { is_calm(layout, from.feeds, clicking, path) }
  }

  prove every path: u64 {
    every node: Node {
      if stays_put(layout, from, to, path) and has_bit(path, node) {
        is_subset(from.feeds[node] & to.feeds[node] & path, during[node])
      }
    }
  }
}

// Returns the feeds that can stay while the `clicking` nodes change.
fn feeds_during_change(layout: Layout, from: Registers, to: Registers, clicking: u64) -> Feeds {
  proved require layout.has_wires(from.feeds)
  claim audible(result, layout.outputs) & clicking == 0
  claim every node: Node {
    if has_bit(layout.selectors, node) {
      result[node] == from.feeds[node]
    } else {
      is_subset(result[node], from.feeds[node] & to.feeds[node])
    }
  }

  claim keeps_calm_wires(layout, from, to, clicking, result)

  var feeds = copy from.feeds
  for node in 0..max_nodes {
    if not has(layout.selectors, node) { feeds[node] &= to.feeds[node] }
  }

  prove every nodes: u64 {
    if is_calm(layout, from.feeds, clicking, nodes) { is_calm(layout, feeds, clicking, nodes) }
  }

  mute_clicks(layout, edit feeds, clicking)
  feeds
}

// Each click is stopped at the first mute after it, so that the other inputs of a shared mixer play
// on.
fn mute_clicks(layout: Layout, edit feeds: Feeds, clicking: u64) {
  proved require layout.has_wires(feeds)
  claim audible(feeds, layout.outputs) & clicking == 0
  claim every node: Node {
    is_subset(feeds[node], old feeds[node])
      and if has_bit(layout.selectors, node) { feeds[node] == old feeds[node] }
  }

  claim every nodes: u64 {
    if is_calm(layout, old feeds, clicking, nodes) { keeps_wires(old feeds, feeds, nodes) }
  }

  heard = audible(feeds, layout.outputs)
  var noisy = clicking
  for node in 0..max_nodes {
    invariant is_subset(clicking, noisy) and is_subset(noisy, clicking | layout.selectors)
    invariant every other: Node {
      is_subset(feeds[other], old feeds[other])
        and if has_bit(layout.selectors, other) { feeds[other] == old feeds[other] }
    }

    invariant every done in 0..node {
      if has_bit(heard & ~noisy, done) { are_apart(feeds[done], noisy) }
    }

    invariant every done in 0..node {
      if has_bit(heard & layout.outputs & clicking, done) { feeds[done] == 0 }
    }

    invariant every nodes: u64 {
      if is_calm(layout, old feeds, clicking, nodes) {
        are_apart(nodes, noisy) and keeps_wires(old feeds, feeds, nodes)
      }
    }

    if not has(heard, node) { continue }

    if has(layout.selectors, node) {
      prove every done in 0..=node { not has_bit(feeds[done], node) } by {
        prove not has_bit(below(done), node)
        prove not has_bit(layout.inputs[done], node)
      }

      if feeds[node] & noisy != 0 { noisy |= only(node) }
    } else if has(layout.outputs & clicking, node) {
      feeds[node] = 0
    } else {
      feeds[node] &= ~noisy
    }
  }

  prove holds_all_sound(feeds, layout.outputs, heard & ~noisy)
}

// Only nodes in the set can be heard, and they have no feed that the goal lacks.
spec fn is_confined(feeds: Feeds, goal: Feeds, outputs: u64, set: u64) -> Bool {
  holds_all_sound(feeds, outputs, set) and every node: Node {
    if has_bit(set, node) { is_subset(feeds[node], goal[node]) }
  }
}

proof fn confined_plays_part(feeds: Feeds, goal: Feeds, outputs: u64, set: u64) {
  require is_confined(feeds, goal, outputs, set)
  claim plays_part_of(feeds, goal, outputs)

  prove every output: Node {
    if has_bit(outputs, output) {
      is_subset(upstream(feeds, only(output)), upstream(goal, only(output)))
    }
  } by {
    prove is_closed(feeds, (set & upstream(goal, only(output))) | only(output))
  }
}
