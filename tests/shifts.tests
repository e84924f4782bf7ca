// Runs the driver through random shifts at a desk, as a user of the package would, and watches the
// simulated chip after every command. The simulator itself panics at a click.

import random
import soundroute { ChipError, Driver, Request, Unmet }
import soundroute/protocol { Link, Node, Resistance, open_circuit }
import soundroute/simulator { Signal, Simulator }
import soundroute/station

const sources: List<Node> = [0, 1, 2, 3, 4]
const outputs: List<Node> = [13, 14, 15, 16, 17]
const nothing = Resistance { earphone: open_circuit, microphone: open_circuit }

type Fault = lost_commands | lost_answers | reset

// The chip on a link that can be told to fail from a given command on.
type Bench {
  chip: Simulator = station.chip(),
  separate: List<(Node, Node)> = [],
  fault: (Int, Fault)? = none,

  // What each output got after each command, since this was last cleared.
  history: List<List<List<Signal>>> = [],
}

Bench is Link {
  fn exchange(edit self, command: u16) -> Link.exchange {
    var fault: Fault? = none
    if @fault is some((countdown, kind)) {
      @fault = (countdown - 1, kind)
      if countdown == 0 or (countdown < 0 and kind != :reset) { fault = kind }
    }

    if fault == :lost_commands { return :lost }
    if fault == :reset { @chip.reset() }
    answer = @chip.run(command) else return :refused
    if command >= 0x8000 { @watch() }
    if fault == :lost_answers { :lost } else { :answer(answer) }
  }
}

fn Bench.sound(self) -> List<List<Signal>> { outputs.map(output => @chip.signals(output)) }

fn Bench.watch(edit self) {
  for (source, output) in @separate {
    if @chip.signals(output).any(signal => signal.source == source) {
      panic("{source} leaked to {output}")
    }
  }

  @history.push(@sound())
}

// What the outputs should get, worked out from the requests and the plugs alone.
fn expected_sound(requests: [Request], plugs: Map<Node, Resistance>) -> List<List<Signal>> {
  outputs.map(output => requests.sorted_by(request => request.source).filter_map(request => {
    if request.output != output { return none }
    if request.fallback_for is some(node) and not is_vacant(node, plugs) { return none }
    if request.source is 3 | 4 {
      plug = plugs.get(request.source + 13) else nothing
      if plug != station.earbuds and plug != station.office_headset { return none }
    }

    extra = if output < 16 { 0 } else { try extra_for(plugs.get(output) else nothing) }
    Signal { source: request.source, attenuation: Int(request.attenuation) + extra }
  }))
}

fn extra_for(plug: Resistance) -> Int? {
  if plug == station.earbuds { return 18 }
  if plug == station.office_headset { return 9 }
  if plug == station.studio_headphones { 0 } else { none }
}

fn is_vacant(node: Node, plugs: Map<Node, Resistance>) -> Bool {
  if node >= 16 { return (plugs.get(node) else nothing) == nothing }
  [nothing, station.studio_headphones].has(plugs.get(node + 13) else nothing)
}

fn pick<T: Owned + Copy>(edit rng: random.Rng, choices: [T]) -> T {
  choices[rng.below(choices.size)]
}

// Adds, changes or withdraws one request.
fn edited(edit rng: random.Rng, requests: [Request]) -> List<Request> {
  (source, output) = (pick(edit rng, sources), pick(edit rng, outputs))
  others = requests.filter(request => request.source != source or request.output != output)
  if rng.below(4) == 0 { return copy others[min(1, others.size)..] }

  fallback_for = pick<Node?>(edit rng, [none, none, none, 3, 16, 17])
  others
    + [Request { name: "any", source, output, attenuation: u8(6 * rng.below(4)), fallback_for }]
}

type Outcome = done | unmet | chip_failed

fn attempt(edit driver: Driver, requests: List<Request>?) -> Outcome {
  _ = (if requests is some(wanted) {
    driver.request(wanted)
  } else {
    driver.handle_interrupt()
  }) catch e {
    return match e {
      Unmet(_) => :unmet
      ChipError(_) => :chip_failed
    }
  }

  :done
}

// Makes one random move, and returns what a call of the driver should ask for, if that changes.
fn make_move(
  edit rng: random.Rng,
  edit bench: Bench,
  edit plugs: Map<Node, Resistance>,
  edit driver: Driver,
) -> List<Request>? {
  (source, output) = (pick(edit rng, sources), pick(edit rng, outputs))
  match rng.below(8) {
    0 | 1 => {
      socket: Node = 16 + rng.below(2)
      plug = pick(edit rng, [
        nothing,
        station.earbuds,
        station.office_headset,
        station.studio_headphones,
        station.line_cable,
      ])
      plugs[socket] = plug
      bench.chip.plug(socket, plug)
    }
    2 => {
      with Link = edit bench { driver.keep_separate(source, output) } catch _ { return none }
      bench.separate.push((source, output))
      bench.watch()
    }
    3 => {
      driver.allow(source, output)
      bench.separate.retain(pair => pair != (source, output))
    }
    else => return edited(edit rng, driver.standing)
  }

  none
}

fn is_no_louder(signal: Signal, others: [Signal]) -> Bool {
  others.any(other => other.source == signal.source and other.attenuation <= signal.attenuation)
}

test "through any shift, the outputs get what was asked for and nothing else" (seed: u64) {
  set_time_limit(120s)
  var rng = random.new(seed), bench = Bench {}, plugs = Map<Node, Resistance>()
  var driver = with Link = edit bench { Driver.open() }
  for _ in 0..60 {
    old_plugs = copy plugs
    wanted = make_move(edit rng, edit bench, edit plugs, edit driver)
    before = bench.sound()
    asked = wanted else driver.standing
    bench.history.clear()
    outcome = with Link = edit bench { attempt(edit driver, wanted) }
    after = bench.sound()

    if outcome == :done {
      expect after == expected_sound(asked, plugs)
    } else {
      // All that an unmet request may do is to end the routes of a headset that has gone.
      expect outcome == :unmet
      gone = [Node(16), 17].filter(socket => plugs.get(socket) != old_plugs.get(socket))
      if gone.is_empty() { expect bench.history.is_empty() }
      for i, output in outputs {
        expect after[i]
          == before[i].filter(signal => not gone.has(output) and not gone.has(signal.source + 13))
      }
    }

    for sound in bench.history {
      for i, signals in sound {
        expect signals.all(
          signal => signal.is_powered and is_no_louder(signal, before[i] + after[i])
        )
      }
    }
  }
}

test "wherever the link or the chip fails, nothing leaks and a later call recovers" (seed: u64) {
  set_time_limit(120s)
  var rng = random.new(seed), bench = Bench {}, plugs = Map<Node, Resistance>()
  var driver = with Link = edit bench { Driver.open() }
  for _ in 0..60 {
    // A call that has to read the chip again sends about 35 commands before its first write.
    countdown = pick(edit rng, [0, 33]) + rng.below(10)
    bench.fault = (countdown, pick(edit rng, Fault.all))
    wanted = make_move(edit rng, edit bench, edit plugs, edit driver)
    if rng.below(3) == 0 { bench.fault = none }

    outcome = with Link = edit bench { attempt(edit driver, wanted) }
    if bench.fault is none { expect outcome != :chip_failed }
    if outcome == :done {
      expect bench.sound() == expected_sound(driver.standing, plugs)
    }
  }
}
