import random
import ../protocol { Link, Node }
import ../simulator { Part, Simulator }
import ../tests/support/probes { is_no_louder, sound_of }
import ./chip { Chip }
import ./samples { layout_of, mixer, output, random_parts, selector, source }

// Each wire is a node and its input. The nodes that they touch are powered.
fn using(wires: [(Node, Node)]) -> Registers {
  var registers = Registers {}
  for (node, input) in wires {
    registers.feeds[node] |= only(input)
    registers.powered |= only(node) | only(input)
  }

  registers
}

fn shared_mixer() -> Layout {
  layout_of([source(9), source(), source(), selector([1, 2]), mixer([0, 3]), output(4, 9)])
}

test "a selector is muted at the mixer, and the mixer's other input plays on" {
  from = using([(3, 1), (4, 3), (4, 0), (5, 4)])
  to = using([(3, 2), (4, 3), (4, 0), (5, 4)])
  expect writes_between(shared_mixer(), from, to)
    == [:mute(4, 3), :select(3, 2), :power_on(2), :unmute(4, 3), :power_off(1)]
}

test "nothing is written if nothing changes" {
  state = using([(3, 1), (4, 3), (5, 4)])
  expect writes_between(shared_mixer(), state, state).is_empty()
}

test "volume moves between amplifiers without a mute, and goes down first" {
  var from = using([(4, 0), (5, 4)]), to = using([(4, 0), (5, 4)])
  from.notches[0] = 9
  to.notches[5] = 9
  expect writes_between(shared_mixer(), from, to) == [:attenuate(5, 9), :attenuate(0, 0)]
}

// Picks any settings in which the nodes in use are just those that can be heard.
fn random_goal(edit rng: random.Rng, parts: [Part]) -> Registers {
  var goal = Registers {}
  for node, part in reverse parts {
    if part.kind.role is :output and rng.below(4) > 0 { goal.powered |= only(node) }
    if not has(goal.powered, node) { continue }

    goal.notches[node] = u8(rng.below(Int(part.range) + 1))
    for _ in 0..if part.kind is :mixer { 2 } else { 1 } {
      if rng.choice(part.inputs) is some(input) { goal.feeds[node] |= only(input) }
    }

    goal.powered |= goal.feeds[node]
  }

  goal
}

// The simulator panics at a click.
test "between any two states, nothing is heard that isn't as loud in one of them" (seed: u64) {
  var rng = random.new(seed)
  parts = random_parts(edit rng, 3, 6, 3, 5)
  var simulator = Simulator.new(parts)
  var chip = with Link = edit simulator { Chip.open() }
  for _ in 0..6 {
    goal = random_goal(edit rng, parts)
    var states: List<Simulator> = [simulator]
    writes = writes_between(chip.layout, chip.registers, goal)

    // Stopping early leaves a state that's half changed for the next round to start from.
    count = if rng.below(3) == 0 { rng.below(writes.size + 1) } else { writes.size }
    var finished = copy simulator
    for write in writes { _ = finished.run(registers.encode(write)) }
    for write in writes[..count] {
      with Link = edit simulator { chip.write(write) }
      states.push(simulator)
    }

    ends = [sound_of(states[0]), sound_of(finished)]
    expect states.all(state => is_no_louder(sound_of(state), ends))

    reached = with Link = edit finished { Chip.open().registers }
    expect reached.powered == goal.powered
    for node in members(chip.layout.all) {
      if has(goal.powered, node) { expect reached.notches[node] == goal.notches[node] }
      if has(goal.powered | ~chip.layout.selectors, node) {
        expect reached.feeds[node] == goal.feeds[node]
      }
    }
  }
}

test "an output that was left unmuted without power is muted while it wakes" {
  to = using([(4, 0), (5, 4)])
  from = Registers { ..to, powered: to.powered & ~only(5) }
  expect writes_between(shared_mixer(), from, to) == [:mute(5, 4), :power_on(5), :unmute(5, 4)]
}

// Node 0 reaches output 4 through the selector, with or without the mixer. Node 1 has an output
// too.
fn optional_mixer() -> Layout {
  layout_of([source(9), source(9), mixer([0, 1], 9), selector([0, 2]), output(3, 9), output(1)])
}

const direct: List<(Node, Node)> = [(3, 0), (4, 3)]
const mixed: List<(Node, Node)> = [(2, 0), (3, 2), (4, 3)]

test "a route's new nodes are turned on before it's muted, and its old ones off after it's back" {
  expect writes_between(optional_mixer(), using(direct), using(mixed))
    == [:power_on(2), :mute(4, 3), :select(3, 2), :unmute(2, 0), :unmute(4, 3)]
  expect writes_between(optional_mixer(), using(mixed), using(direct))
    == [:mute(4, 3), :mute(2, 0), :select(3, 0), :unmute(4, 3), :power_off(2)]
}

test "if a route ends as another moves, the mutes come first" {
  expect writes_between(optional_mixer(), using(direct + [(5, 1)]), using(mixed)) == [
    :mute(5, 1),
    :mute(4, 3),
    :select(3, 2),
    :power_on(2),
    :unmute(2, 0),
    :unmute(4, 3),
    :power_off(1),
    :power_off(5),
  ]
}

test "an output that's unmuted with no source behind it has no route to move" {
  expect writes_between(optional_mixer(), using([(3, 2), (4, 3)]), using(direct))
    == [:mute(4, 3), :select(3, 0), :power_on(0), :unmute(4, 3), :power_off(2)]
}

test "a node that was left unmuted without power waits for its mute, even if a route moves" {
  from = Registers { ..using(direct), powered: only(3) | only(4) }
  expect writes_between(optional_mixer(), from, using(mixed))
    == [:power_on(2), :mute(4, 3), :select(3, 2), :power_on(0), :unmute(2, 0), :unmute(4, 3)]
}
