// Runs the driver through random shifts at a desk, as a user of the package would, and watches the
// simulated chip after every write. The simulator itself panics at a click.

import random
import soundroute { Driver, Hold, Request }
import soundroute/protocol { Link, Node }
import soundroute/simulator { Simulator }
import ./support/calls { Account, Action, Outcome, attempt, is_heard }
import ./support/desks { Desk, any_plug, left_without, nothing, pick }
import ./support/edits { Habits, edited }
import ./support/probes { Path, Sound, Verb, command, is_no_louder, paths_on, volume_of }
import ./support/recorder { Fault, Recorder, Swap }

with Link = Recorder {}

// A driver at a desk, with the test's own record of its declarations and its lists.
type Shift {
  desk: Desk,
  driver: Driver,
  separate: List<(Node, Node)> = [],
  account: Account = Account {},
}

fn Shift.random(edit rng: random.Rng) -> Shift {
  desk = Desk.random(edit rng)
  Link.start_over(desk.parts)
  Shift { driver: Driver.open(desk.options), desk }
}

// Makes a call, and checks that none of its writes joined a separate pair.
fn Shift.call(edit self, action: Action) -> Outcome {
  (before, writes) = (copy Link.chip, Link.history.size)
  outcome = attempt(edit @driver, action)
  for chip in Link.history[writes..] { @expect_no_leak(chip) }
  @account.note(before, action, outcome)
  outcome
}

fn Shift.expect_no_leak(self, chip: Simulator) {
  for (source, output) in @separate { expect volume_of(chip, source, output) is none }
}

// The list that the call is to route.
fn Shift.list_for(self, action: Action) -> List<Request> {
  if action is :list(wanted) { wanted } else { @driver.standing }
}

// What these requests call for, with the plugs as they are now.
fn Shift.due_sound(self, requests: [Request]) -> Sound {
  @desk.expected_sound(requests, Link.plugs)
}

const essentials = Habits {
  edits: [:request, :request, :request, :withdraw_two],
  attenuations: [0, 6, 12, 18],
  fallback_odds: 2,
}

const with_priorities = Habits { ..essentials, priorities: [none, 1, 1, 255] }

// Makes one random move, and returns the call that should follow it.
fn Shift.make_move(edit self, edit rng: random.Rng, habits: Habits = essentials) -> Action {
  (source, output) = @desk.random_ends(edit rng)
  match rng.below(8) {
    0 | 1 => Link.plug(pick(edit rng, @desk.sockets()), pick(edit rng, any_plug))
    2 => @declare(source, output)
    3 => {
      @driver.allow(source, output)
      @separate.retain(pair => pair != (source, output))
    }
    else => return :list(edited(edit rng, @desk, @driver.standing, habits))
  }

  :interrupt
}

fn Shift.declare(edit self, source: Node, output: Node) {
  commands = Link.commands
  if @call(:declaration(source, output)) != :done { return }

  // If it talks to the chip at all, it measures every socket.
  if Link.commands > commands { expect @plays_only_standing() }
  @separate.push((source, output))
  @expect_no_leak(Link.chip)
}

// Everything that plays is a standing request that the plugs call for, at the volume for them.
fn Shift.plays_only_standing(self) -> Bool {
  due = @due_sound(@driver.standing)
  for i, signals in Link.sound() {
    if not signals.all(signal => due[i].has(signal)) { return false }
  }

  true
}

test "through any shift, the outputs get what was asked for and nothing else" (seed: u64) {
  set_time_limit(120s)
  var rng = random.new(seed), shift = Shift.random(edit rng)
  desk = copy shift.desk
  for _ in 0..60 {
    old_plugs = copy Link.plugs
    action = shift.make_move(edit rng)
    before = Link.sound()
    paths = paths_on(Link.chip)
    asked = shift.list_for(action)
    Link.forget()
    outcome = shift.call(action)
    after = Link.sound()

    if outcome == :done {
      expect after == shift.due_sound(asked)
    } else {
      // All that an unmet request may do is to end the routes of a headset that has gone, and the
      // fallbacks of one that has come.
      expect outcome == :refused
      gone = desk.contacts().filter(
        node => desk.socket_of(node) is some(socket)
          and Link.plugs.get(socket) != old_plugs.get(socket)
      )

      if gone.is_empty() { expect Link.history.is_empty() }
      var going_on = List<Path>(), ending = List<Path>()
      for request in shift.driver.standing {
        path = paths.first_where(
          path => path[0] == request.source and path.last() == request.output
        ) else continue
        if gone.has(request.source) or gone.has(request.output) { continue }
        if desk.is_replaced(request, Link.plugs) { ending.push(path) } else { going_on.push(path) }
      }

      left = left_without(ending, going_on)
      for i, output in desk.outputs() {
        expect after[i] == before[i].filter(
          signal => left.any(path => path[0] == signal.source and path.last() == output)
        )
      }
    }

    for sound in Link.sounds() {
      expect is_no_louder(sound, [before, after])
      expect sound.all(signals => signals.all(signal => signal.is_powered))
    }
  }
}

// How many commands a call sends before its first write, if it has to read the chip again.
fn Shift.commands_to_read(edit self) -> Int {
  Link.reset()
  Link.forget()
  @driver.handle_interrupt()
  Link.commands
}

// A fault among a call's first commands, or around its first write if it has `reading` to do.
fn any_fault(edit rng: random.Rng, reading: Int) -> Fault {
  after_commands = pick(edit rng, [0, reading - 3]) + rng.below(10)
  Fault(pick(edit rng, [:lost_commands, :lost_answers, :reset]), after_commands: after_commands)
}

test "wherever the link or the chip fails, nothing leaks and a later call recovers" (seed: u64) {
  set_time_limit(120s)
  var rng = random.new(seed), shift = Shift.random(edit rng)
  reading = shift.commands_to_read()
  for _ in 0..60 {
    Link.forget()
    Link.suffer(any_fault(edit rng, reading))
    action = shift.make_move(edit rng)
    is_mended = rng.below(3) == 0
    if is_mended { Link.mend() }

    outcome = shift.call(action)
    if is_mended { expect outcome != :chip_failed }
    if outcome == :refused and action is :interrupt { expect shift.plays_only_standing() }
    if outcome == :done {
      // One that a failed list left out only counts while it's heard.
      asked = shift.driver.standing.filter(
        request => not shift.account.left_out.has(request) or is_heard(Link.chip, request)
      )
      expect Link.sound() == shift.due_sound(asked)
    }
  }
}

test "whatever failed before, a call only starts what the plugs call for now" (seed: u64) {
  set_time_limit(120s)
  var rng = random.new(seed), shift = Shift.random(edit rng)
  desk = copy shift.desk
  reading = shift.commands_to_read()
  for _ in 0..60 {
    Link.plug(pick(edit rng, desk.sockets()), pick(edit rng, [nothing, pick(edit rng, any_plug)]))
    Link.suffer(if rng.below(2) == 0 { none } else { any_fault(edit rng, reading) })
    if rng.below(4) == 0 { Link.reset() }

    standing = copy shift.driver.standing
    before = Link.sound()
    Link.forget()
    action = shift.make_move(edit rng)
    outcome = shift.call(action)

    asked = if outcome != :refused and action is :list(wanted) { wanted } else { standing }
    allowed = [before, shift.due_sound(standing), shift.due_sound(asked)]
    expect Link.sounds().all(sound => is_no_louder(sound, allowed))
  }
}

test "a plug that's swapped partway through a call is put right by its interrupt" (seed: u64) {
  set_time_limit(120s)
  var rng = random.new(seed), shift = Shift.random(edit rng)
  desk = copy shift.desk
  for _ in 0..60 {
    action = shift.make_move(edit rng)
    asked = shift.list_for(action)
    var allowed: List<Sound> = [Link.sound(), shift.due_sound(asked)]

    // A call starts with its questions about the sockets, so half of the swaps come among those.
    Link.swap_later(Swap {
      after_commands: rng.below(pick(edit rng, [4, 16])),
      socket: pick(edit rng, desk.sockets()),
      plug: pick(edit rng, any_plug),
    })

    Link.forget()
    disturbed = shift.call(action)
    expect disturbed != :chip_failed
    Link.swap_later(none)

    // The call may have seen either plug, but it plays nothing that neither calls for.
    allowed.push(shift.due_sound(asked))
    expect Link.sounds().all(sound => is_no_louder(sound, allowed))

    outcome = shift.call(:interrupt)
    if outcome == :done {
      expect Link.sound() == shift.due_sound(shift.driver.standing)
    } else {
      expect outcome == :refused and shift.plays_only_standing()
    }
  }
}

test "whatever a chip was left playing, opening it only takes sound away" (seed: u64) {
  set_time_limit(120s)
  var rng = random.new(seed)
  desk = Desk.random(edit rng)
  Link.start_over(desk.parts)

  // In signal order, each node is set before anything after it is unmuted, so nothing clicks.
  _ = Link.chip.run(command(:hello))
  for node, part in desk.parts {
    _ = Link.chip.run(command(:power, node, rng.below(2)))
    verb: Verb = if part.kind is :selector { :select } else { :unmute }
    for input in part.inputs {
      if rng.below(3) > 0 { _ = Link.chip.run(command(verb, node, input)) }
    }
  }

  var earlier = Link.sound()
  _ = Driver.open(desk.options)
  for sound in Link.sounds() {
    for i, signals in sound { expect signals.all(signal => earlier[i].has(signal)) }
    earlier = sound
  }

  expect Link.sound().all(signals => signals.is_empty()) and Link.chip.powered_count() == 0
}

// Each state agrees with the plugs, and just the playing requests are heard, each at its volume.
fn Shift.expect_true_states(self, is_routed: Bool) {
  states = @driver.states()
  expect states.map(status => status.request) == @driver.standing
  playing = states.filter(status => status.state is :playing).map(status => status.request)
  expect Link.sound() == @due_sound(playing)
  for status in states {
    request = status.request
    is_due = not @desk.is_replaced(request, Link.plugs)
      and @desk.signal_for(request, Link.plugs) is not none
    expect match status.state {
      :playing => is_due
      :waiting => not is_due
      :held(Hold { rival, .. }) => is_due
        and is_routed
        and not @account.left_out.has(request)
        and request.priority is not none
        and (rival is not some(other) or playing.has(other))
      :pending => is_due and (not is_routed or @account.left_out.has(request))
      :unknown => false
    }
  }
}

test "through any shift with priorities and faults, the states say what's heard" (seed: u64) {
  set_time_limit(120s)
  var rng = random.new(seed), shift = Shift.random(edit rng)
  sockets = shift.desk.sockets()
  reading = shift.commands_to_read()
  var is_routed = true, has_failed = false
  for _ in 0..60 {
    plugs = sockets.map(socket => shift.driver.plug(socket))
    action = shift.make_move(edit rng, with_priorities)
    if rng.below(6) == 0 { Link.suffer(any_fault(edit rng, reading)) }

    (states, before) = (shift.driver.states(), Link.sound())
    Link.forget()
    outcome = shift.call(action)
    Link.mend()
    if outcome == :chip_failed {
      expect shift.driver.states().all(status => status.state is :unknown)
      has_failed = true
      continue
    }

    // This list was refused before it got to the chip.
    if Link.commands == 0 {
      expect shift.driver.states() == states
      continue
    }

    is_replugged = sockets.map(socket => shift.driver.plug(socket)) != plugs
    is_routed = outcome == :done or (is_routed and not is_replugged)
    if outcome == :refused and not is_replugged and not has_failed {
      expect shift.driver.states() == states
    }

    // A call that failed may have routed the list, or found a plug changed.
    if outcome == :refused and has_failed {
      is_routed = not shift.driver.states()
        .any(status => status.state is :pending and not shift.account.left_out.has(status.request))
    }

    shift.expect_true_states(is_routed)
    after = Link.sound()
    expect Link.sounds().all(sound => is_no_louder(sound, [before, after]))
    has_failed = false
  }
}
