// Runs the driver through random shifts at a desk, as a user of the package would, and watches the
// simulated chip after every command. The simulator itself panics at a click.

import random
import soundroute { ChipError, Driver, Hold, Priority, Request, Unmet }
import soundroute/protocol { Link, Node, Resistance }
import soundroute/simulator { Signal, Simulator }
import ./support/desks { Desk, Plugs, Sound, any_plug, left_without, nothing, pick }
import ./support/probes { Path, Verb, command, paths_on }

type Fault = lost_commands | lost_answers | reset

// A plug that goes in after this many more commands.
data Swap { countdown: Int, socket: Node, plug: Resistance }

// The chip on a link that can be told to fail from a given command on.
type Bench {
  desk: Desk,
  chip: Simulator,
  plugs: Plugs = Map(),
  separate: List<(Node, Node)> = [],
  fault: (Int, Fault)? = none,
  swap: Swap? = none,
  commands: Int = 0,

  // The standing requests that failed lists have left out, since a list last succeeded.
  left_out: List<Request> = [],

  // What each output got after each command, since this was last cleared.
  history: List<Sound> = [],
}

fn Bench.random(edit rng: random.Rng) -> Bench {
  desk = Desk.random(edit rng)
  Bench { chip: Simulator.new(desk.parts), desk }
}

fn open(edit bench: Bench) -> Driver {
  options = copy bench.desk.options
  with Link = edit bench { Driver.open(options) }
}

Bench is Link {
  fn exchange(edit self, word: u16) -> Link.exchange {
    @commands += 1
    if @swap.take() is some(next) {
      if next.countdown == 0 {
        @plug(next.socket, next.plug)
      } else {
        @swap = Swap { ..next, countdown: next.countdown - 1 }
      }
    }

    var fault: Fault? = none
    if @fault is some((countdown, kind)) {
      @fault = (countdown - 1, kind)
      if countdown == 0 or (countdown < 0 and kind != :reset) { fault = kind }
    }

    if fault == :lost_commands { return :lost }
    if fault == :reset { @chip.reset() }
    answer = @chip.run(word) else return :refused
    if word >= 0x8000 { @watch() }
    if fault == :lost_answers { :lost } else { :answer(answer) }
  }
}

fn Bench.plug(edit self, socket: Node, plug: Resistance) {
  @plugs[socket] = plug
  @chip.plug(socket, plug)
}

fn Bench.sound(self) -> Sound { @desk.outputs().map(output => @chip.signals(output)) }

fn Bench.watch(edit self) {
  for (source, output) in @separate {
    if @chip.signals(output).any(signal => signal.source == source) {
      panic("{source} leaked to {output}")
    }
  }

  @history.push(@sound())
}

// Adds, changes or withdraws one request.
fn edited(
  edit rng: random.Rng,
  desk: Desk,
  requests: [Request],
  with_priorities: Bool,
) -> List<Request> {
  (source, output) = desk.random_ends(edit rng)
  others = requests.filter(request => request.source != source or request.output != output)
  if rng.below(4) == 0 { return copy others[min(1, others.size)..] }

  fallback_for: Node? = if rng.below(2) == 0 { none } else { pick(edit rng, desk.contacts()) }
  attenuation = u8(6 * rng.below(4))
  priority: Priority? = if with_priorities { pick(edit rng, [none, 1, 1, 255]) } else { none }
  others + [Request { name: "any", source, output, attenuation, fallback_for, priority }]
}

type Outcome = done | unmet | chip_failed

fn attempt(edit driver: Driver, requests: List<Request>?) -> Outcome {
  _ = (if requests is some(wanted) {
    driver.request(wanted)
  } else {
    driver.handle_interrupt()
  }) catch e {
    return match e {
      Unmet(_) => :unmet
      ChipError(_) => :chip_failed
    }
  }

  :done
}

fn Bench.note(edit self, standing: [Request], wanted: List<Request>?, outcome: Outcome) {
  list = wanted else return
  if outcome == :done { @left_out.clear() }
  if outcome != :chip_failed { return }
  for request in standing {
    is_kept = list.any(each => each.source == request.source and each.output == request.output)
    if not is_kept { @left_out.push(request) }
  }
}

// One that a failed list left out only counts while it's heard.
fn Bench.is_asked_for(self, request: Request) -> Bool {
  not @left_out.has(request)
    or @chip.signals(request.output).any(each => each.source == request.source)
}

// Makes one random move, and returns what a call of the driver should ask for, if that changes.
fn make_move(
  edit rng: random.Rng,
  edit bench: Bench,
  edit driver: Driver,
  with_priorities: Bool = false,
) -> List<Request>? {
  (source, output) = bench.desk.random_ends(edit rng)
  match rng.below(8) {
    0 | 1 => bench.plug(pick(edit rng, bench.desk.sockets()), pick(edit rng, any_plug))
    2 => {
      commands = bench.commands
      with Link = edit bench { driver.keep_separate(source, output) } catch _ { return none }

      // If it talks to the chip at all, it measures every socket.
      if bench.commands > commands { expect bench.plays_only(driver.standing) }
      bench.separate.push((source, output))
      bench.watch()
    }
    3 => {
      driver.allow(source, output)
      bench.separate.retain(pair => pair != (source, output))
    }
    else => return edited(edit rng, bench.desk, driver.standing, with_priorities)
  }

  none
}

fn is_no_louder(signal: Signal, others: [Signal]) -> Bool {
  others.any(other => other.source == signal.source and other.attenuation <= signal.attenuation)
}

// Everything that plays is a standing request that the plugs call for, at the volume for them.
fn Bench.plays_only(self, standing: [Request]) -> Bool {
  due = @desk.expected_sound(standing, @plugs)
  for i, signals in @sound() {
    if not signals.all(signal => due[i].has(signal)) { return false }
  }

  true
}

test "through any shift, the outputs get what was asked for and nothing else" (seed: u64) {
  set_time_limit(120s)
  var rng = random.new(seed), bench = Bench.random(edit rng), driver = open(edit bench)
  desk = copy bench.desk
  for _ in 0..60 {
    old_plugs = copy bench.plugs
    wanted = make_move(edit rng, edit bench, edit driver)
    before = bench.sound()
    paths = paths_on(bench.chip)
    asked = wanted else driver.standing
    bench.history.clear()
    outcome = with Link = edit bench { attempt(edit driver, wanted) }
    after = bench.sound()

    if outcome == :done {
      expect after == desk.expected_sound(asked, bench.plugs)
    } else {
      // All that an unmet request may do is to end the routes of a headset that has gone, and the
      // fallbacks of one that has come.
      expect outcome == :unmet
      gone = desk.contacts().filter(
        node => desk.socket_of(node) is some(socket)
          and bench.plugs.get(socket) != old_plugs.get(socket)
      )

      if gone.is_empty() { expect bench.history.is_empty() }
      var going_on = List<Path>(), ending = List<Path>()
      for request in driver.standing {
        path = paths.first_where(
          path => path[0] == request.source and path.last() == request.output
        ) else continue
        if gone.has(request.source) or gone.has(request.output) { continue }
        if desk.is_replaced(request, bench.plugs) { ending.push(path) } else { going_on.push(path) }
      }

      left = left_without(ending, going_on)
      for i, output in desk.outputs() {
        expect after[i] == before[i].filter(
          signal => left.any(path => path[0] == signal.source and path.last() == output)
        )
      }
    }

    for sound in bench.history {
      for i, signals in sound {
        expect signals.all(
          signal => signal.is_powered and is_no_louder(signal, before[i] + after[i])
        )
      }
    }
  }
}

// How many commands a call sends before its first write, if it has to read the chip again.
fn commands_to_read(edit bench: Bench, edit driver: Driver) -> Int {
  bench.chip.reset()
  bench.commands = 0
  with Link = edit bench { driver.handle_interrupt() }
  bench.commands
}

test "wherever the link or the chip fails, nothing leaks and a later call recovers" (seed: u64) {
  set_time_limit(120s)
  var rng = random.new(seed), bench = Bench.random(edit rng), driver = open(edit bench)
  reading = commands_to_read(edit bench, edit driver)
  for _ in 0..60 {
    countdown = pick(edit rng, [0, reading - 3]) + rng.below(10)
    bench.fault = (countdown, pick(edit rng, Fault.all))
    wanted = make_move(edit rng, edit bench, edit driver)
    if rng.below(3) == 0 { bench.fault = none }

    outcome = with Link = edit bench { attempt(edit driver, wanted) }
    if bench.fault is none { expect outcome != :chip_failed }
    if outcome == :unmet and wanted is none { expect bench.plays_only(driver.standing) }
    bench.note(driver.standing, wanted, outcome)
    if outcome == :done {
      asked = driver.standing.filter(request => bench.is_asked_for(request))
      expect bench.sound() == bench.desk.expected_sound(asked, bench.plugs)
    }
  }
}

test "whatever failed before, a call only starts what the plugs call for now" (seed: u64) {
  set_time_limit(120s)
  var rng = random.new(seed), bench = Bench.random(edit rng), driver = open(edit bench)
  desk = copy bench.desk
  reading = commands_to_read(edit bench, edit driver)
  for _ in 0..60 {
    bench.plug(pick(edit rng, desk.sockets()), pick(edit rng, [nothing, pick(edit rng, any_plug)]))
    countdown = pick(edit rng, [0, reading - 3]) + rng.below(10)
    bench.fault = if rng.below(2) == 0 { none } else { (countdown, pick(edit rng, Fault.all)) }
    if rng.below(4) == 0 { bench.chip.reset() }

    standing = copy driver.standing
    before = bench.sound()
    bench.history.clear()
    wanted = make_move(edit rng, edit bench, edit driver)
    outcome = with Link = edit bench { attempt(edit driver, wanted) }

    asked = if outcome == :unmet { standing } else { wanted else standing }
    due = [standing, asked].map(requests => desk.expected_sound(requests, bench.plugs))
    for i in 0..before.size {
      allowed = before[i] + due[0][i] + due[1][i]
      expect bench.history.all(sound => sound[i].all(signal => is_no_louder(signal, allowed)))
    }
  }
}

test "a plug that's swapped partway through a call is put right by its interrupt" (seed: u64) {
  set_time_limit(120s)
  var rng = random.new(seed), bench = Bench.random(edit rng), driver = open(edit bench)
  desk = copy bench.desk
  for _ in 0..60 {
    wanted = make_move(edit rng, edit bench, edit driver)
    asked = wanted else driver.standing
    var allowed: List<Sound> = [bench.sound(), desk.expected_sound(asked, bench.plugs)]

    // A call starts with its questions about the sockets, so half of the swaps come among those.
    bench.swap = Swap {
      countdown: rng.below(pick(edit rng, [4, 16])),
      socket: pick(edit rng, desk.sockets()),
      plug: pick(edit rng, any_plug),
    }

    bench.history.clear()
    disturbed = with Link = edit bench { attempt(edit driver, wanted) }
    expect disturbed != :chip_failed
    bench.swap = none

    // The call may have seen either plug, but it plays nothing that neither calls for.
    allowed.push(desk.expected_sound(asked, bench.plugs))
    for sound in bench.history {
      for i, signals in sound {
        expect signals.all(signal => allowed.any(each => is_no_louder(signal, each[i])))
      }
    }

    outcome = with Link = edit bench { attempt(edit driver, none) }
    if outcome == :done {
      expect bench.sound() == desk.expected_sound(driver.standing, bench.plugs)
    } else {
      expect outcome == :unmet and bench.plays_only(driver.standing)
    }
  }
}

test "whatever a chip was left playing, opening it only takes sound away" (seed: u64) {
  set_time_limit(120s)
  var rng = random.new(seed), bench = Bench.random(edit rng)

  // In signal order, each node is set before anything after it is unmuted, so nothing clicks.
  _ = bench.chip.run(command(:hello))
  for node, part in bench.desk.parts {
    _ = bench.chip.run(command(:power, node, rng.below(2)))
    verb: Verb = if part.kind is :selector { :select } else { :unmute }
    for input in part.inputs {
      if rng.below(3) > 0 { _ = bench.chip.run(command(verb, node, input)) }
    }
  }

  var earlier = bench.sound()
  _ = open(edit bench)
  for sound in bench.history {
    for i, signals in sound { expect signals.all(signal => earlier[i].has(signal)) }
    earlier = sound
  }

  expect bench.sound().all(signals => signals.is_empty()) and bench.chip.powered_count() == 0
}

// Each state agrees with the plugs, and just the playing requests are heard, each at its volume.
fn Bench.expect_true_states(self, driver: Driver, is_routed: Bool) {
  states = driver.states()
  expect states.map(status => status.request) == driver.standing
  playing = states.filter(status => status.state is :playing).map(status => status.request)
  expect @sound() == @desk.expected_sound(playing, @plugs)
  for status in states {
    request = status.request
    is_due =
      not @desk.is_replaced(request, @plugs) and @desk.signal_for(request, @plugs) is not none
    expect match status.state {
      :playing => is_due
      :waiting => not is_due
      :held(Hold { rival, .. }) => is_due
        and is_routed
        and not @left_out.has(request)
        and request.priority is not none
        and (rival is not some(other) or playing.has(other))
      :pending => is_due and (not is_routed or @left_out.has(request))
      :unknown => false
    }
  }
}

test "through any shift with priorities and faults, the states say what's heard" (seed: u64) {
  set_time_limit(120s)
  var rng = random.new(seed), bench = Bench.random(edit rng), driver = open(edit bench)
  sockets = bench.desk.sockets()
  reading = commands_to_read(edit bench, edit driver)
  var is_routed = true, has_failed = false
  for _ in 0..60 {
    plugs = sockets.map(socket => driver.plug(socket))
    wanted = make_move(edit rng, edit bench, edit driver, with_priorities: true)
    if rng.below(6) == 0 {
      bench.fault = (pick(edit rng, [0, reading - 3]) + rng.below(10), pick(edit rng, Fault.all))
    }

    (states, before) = (driver.states(), bench.sound())
    bench.commands = 0
    bench.history.clear()
    outcome = with Link = edit bench { attempt(edit driver, wanted) }
    bench.fault = none
    bench.note(driver.standing, wanted, outcome)
    if outcome == :chip_failed {
      expect driver.states().all(status => status.state is :unknown)
      has_failed = true
      continue
    }

    // This list was refused before it got to the chip.
    if bench.commands == 0 {
      expect driver.states() == states
      continue
    }

    is_replugged = sockets.map(socket => driver.plug(socket)) != plugs
    is_routed = outcome == :done or (is_routed and not is_replugged)
    if outcome == :unmet and not is_replugged and not has_failed {
      expect driver.states() == states
    }

    // A call that failed may have routed the list, or found a plug changed.
    if outcome == :unmet and has_failed {
      is_routed = not driver.states()
        .any(status => status.state is :pending and not bench.left_out.has(status.request))
    }

    bench.expect_true_states(driver, is_routed)
    after = bench.sound()
    for sound in bench.history {
      for i, signals in sound {
        expect signals.all(signal => is_no_louder(signal, before[i] + after[i]))
      }
    }

    has_failed = false
  }
}
