// Runs random shifts in which the link often fails, and checks what each call then did.

import random
import soundroute { ChipError, Driver, Plug, Request, Status }
import soundroute/protocol { Link, Node }
import soundroute/simulator { Part, Simulator }
import ./desks { Desk, Swaps, any_plug, pick }
import ./recorder { Outage, Recorder }

with Link = Recorder {}

type Action = list(List<Request>) | interrupt | declaration(Node, Node)
type Outcome = done | refused | chip_failed

data Call {
  action: Action,
  outcome: Outcome,

  // The chip as the call found it, and then as each write left it.
  chips: List<Simulator>,
  commands: List<u16>,

  // What the driver said afterward. There's a plug for each node.
  plugs: List<Plug?>,
  states: List<Status>,
}

// Each of three outputs picks one of three sources or one of two mixers, so routes often move and
// share wires. Two of the outputs are earphones, and one of those has a microphone.
fn crowded_desk(edit rng: random.Rng) -> Desk {
  var parts = List.filled(2, Part { kind: :playback }) + [Part { kind: :microphone, socket: 9 }]
  for node in 3..8 {
    inputs = List<Node>
      .filled_by(min(node, 5), input => input)
      .filter(input => input == node % 3 or rng.below(4) > 0)
    parts.push(Part { kind: if node < 5 { :mixer } else { :selector }, inputs })
  }

  for edit part in parts { part.range = u8(6 * rng.below(3)) }
  parts.push(Part { kind: :line_out, inputs: [5], range: 6 })
  for input in 6..8 {
    parts.push(Part { kind: :earphone, inputs: [input], range: 24 })
  }

  Desk { parts }
}

// Adds, changes or withdraws up to three requests.
fn edited(edit rng: random.Rng, desk: Desk, take requests: List<Request>) -> List<Request> {
  for _ in 0..=rng.below(3) {
    (source, output) = desk.random_ends(edit rng)
    requests.retain(each => (each.source, each.output) != (source, output))
    if rng.below(4) == 0 { continue }

    request = Request {
      name: "{source} to {output}",
      source,
      output,
      attenuation: pick(edit rng, [0, 0, 6]),
      fallback_for: if rng.below(8) == 0 { pick(edit rng, desk.contacts()) } else { none },
      priority: pick(edit rng, [none, none, 1, 1, 2]),
    }

    requests.insert(rng.below(requests.size + 1), request)
  }

  requests
}

fn next_action(edit rng: random.Rng, desk: Desk, standing: [Request], last: Action) -> Action {
  (source, output) = desk.random_ends(edit rng)
  match rng.below(10) {
    0 | 1 => :interrupt
    2 => :declaration(source, output)
    3 => last
    4 => :list(copy standing)

    // No chip here can turn a route down this far.
    5 => :list([Request { name: "too quiet", source, output, attenuation: 255 }])
    else => :list(edited(edit rng, desk, copy standing))
  }
}

fn carry_out(edit driver: Driver, action: Action) {
  match action {
    :list(wanted) => _ = driver.request(wanted)
    :interrupt => _ = driver.handle_interrupt()
    :declaration(source, output) => {
      driver.keep_separate(source, output)
      driver.allow(source, output)
    }
  }
}

fn run_shift(seed: u64) -> (Desk, List<Call>) {
  var rng = random.new(seed), calls = List<Call>(), action = Action.interrupt
  desk = if rng.below(4) == 0 { Desk.random(edit rng) } else { crowded_desk(edit rng) }
  Link.start_over(desk.parts)
  Link.suffer(none)
  var driver = Driver.open(desk.options)
  for _ in 0..40 {
    while rng.below(4) == 0 {
      Link.plug(pick(edit rng, desk.sockets()), pick(edit rng, any_plug))
    }

    if rng.below(20) == 0 { Link.reset() }

    writes = rng.below(pick(edit rng, [1, 4, 12]))
    outages: List<Outage> = [:commands_after(writes), :writes_after(writes), :answers_after(writes)]
    Link.suffer(if rng.below(2) == 0 { pick(edit rng, outages) } else { none })
    Link.forget()

    action = next_action(edit rng, desk, driver.standing, action)
    before = copy Link.chip
    var outcome = Outcome.done
    carry_out(edit driver, action) catch e {
      outcome = if e is ChipError(_) { :chip_failed } else { :refused }
    }

    calls.push(Call {
      action,
      outcome,
      chips: [before] + Link.history,
      commands: Link.commands,
      plugs: List.filled_by(desk.parts.size, node => driver.plug(node)),
      states: driver.states(),
    })
  }

  (desk, calls)
}

test "once a playing headset is found swapped for a quieter one, its mute is the next write" (
  seed: u64,
) {
  set_time_limit(120s)
  (desk, calls) = run_shift(seed)
  var swaps = Swaps {}
  for call in calls {
    for socket in desk.sockets() { swaps.note(socket, call.plugs[socket]) }
    for at, chip in call.chips {
      swaps.listen(chip)
      if not swaps.too_loud.is_empty() and call.commands.get(at) is some(command) {
        expect swaps.too_loud.any(socket => Int(command) / 64 == 0o10_00 + socket)
      }
    }

    expect swaps.too_loud.is_empty() or call.states.all(status => status.state is :unknown)
  }
}
