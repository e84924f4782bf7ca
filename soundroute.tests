import ./fixtures/builders { wish }
import ./protocol { Resistance }
import ./simulator { Part, Simulator }
import ./tests/support/probes { signal }
import ./tests/support/recorder { Fault, Recorder }
import ./station {
  caller, desk_microphone, program, speaker, studio, to_caller, earphone_a, earphone_b,
  microphone_a, microphone_b,
}

with Link = station.chip()

fn screening() -> List<Request> {
  [wish(program, studio, 6), wish(caller, speaker, 18), wish(desk_microphone, to_caller)]
}

test "each output plays what was asked for, and only the nodes in use have power" {
  var driver = Driver.open()
  expect driver.nodes().size == 18
  driver.request(screening())
  expect Link.signals(studio) == [signal(program, 6)]
  expect Link.signals(speaker) == [signal(caller, 18)]
  expect Link.signals(to_caller) == [signal(desk_microphone)]
  expect Link.powered_count() == 10
  expect driver.request(screening()).is_empty()

  driver.request([])
  expect Link.signals(studio).is_empty() and Link.powered_count() == 0
}

test "opening the driver silences what an earlier one left playing" {
  var earlier = Driver.open()
  earlier.request([wish(caller, studio)])
  _ = Driver.open()
  expect Link.signals(studio).is_empty() and Link.powered_count() == 0
}

test "a change of volume only writes to amplifiers" {
  var driver = Driver.open()
  driver.request([wish(caller, speaker, 18)])
  expect driver.request([wish(caller, speaker, 36)])
    == [:attenuate(caller, 12), :attenuate(speaker, 24)]
}

test "a new route doesn't push out one whose volume changes in the same call"
    with Link = two_buses() {
  var driver = Driver.open()
  driver.request([wish(0, 6)])
  writes = driver.request([wish(1, 7), wish(0, 6, 3)])
  expect not writes.any(write => write is :mute(_, _))
  expect Link.signals(6) == [signal(0, 3)] and Link.signals(7) == [signal(1)]
}

// Either source can reach either output, through either of selectors 2 and 3.
fn two_buses() -> Simulator {
  Simulator.new(
    List.filled(2, Part { kind: :playback, range: 12 })
      + List.filled(2, Part { kind: :selector, inputs: [0, 1] })
      + List.filled(2, Part { kind: :selector, inputs: [2, 3] })
      + [Part { kind: :line_out, inputs: [4] }, Part { kind: :line_out, inputs: [5] }]
  )
}

test "a request that can't be met is named, and the chip stays as it was" {
  var driver = Driver.open()
  driver.keep_separate(caller, studio)
  driver.request(screening())
  before = Chip.open().registers

  (bad, expected): (Request, Reason) = each(
    (wish(studio, caller), :wrong_ends),
    (wish(caller, 63), :wrong_ends),
    (wish(program, speaker, fallback_for: studio), :not_a_socket),
    (wish(program, speaker, fallback_for: 63), :not_a_socket),
    (wish(program, studio, 9), :duplicate),
    (wish(caller, studio), :declared_separate),
    (wish(desk_microphone, speaker), :no_path),
    (wish(program, speaker, 85), :too_loud),
    (wish(program, speaker, 80), :conflict),
  )

  expect driver.request(screening() + [bad]) fails Unmet { request, reason }
    and request == bad
    and reason == expected
  expect Chip.open().registers == before and driver.standing == screening()
}

// Two sources, and one mixer that feeds both outputs.
fn one_mixer() -> Simulator {
  Simulator.new(
    List.filled(2, Part { kind: :playback, range: 12 })
      + [Part { kind: :mixer, inputs: [0, 1] }]
      + List.filled(2, Part { kind: :line_out, inputs: [2], range: 12 })
  )
}

test "a volume that a shared mix can't have is named, and not a request that's being met"
    with Link = one_mixer() {
  var driver = Driver.open()
  var wanted: List<Request> = [wish(0, 3), wish(1, 3), wish(0, 4), wish(1, 4)]
  driver.request(wanted)
  changed = each(0..4)
  wanted[changed].attenuation = 6
  expect driver.request(wanted) fails Unmet { request, reason: :conflict }
    and request == wanted[changed]
}

test "a search that runs out of steps says so" {
  var driver = Driver.open(Options { max_steps: 8 })
  _ = driver.request(screening()) catch e {
    expect "{e}" == "can't route \"0 to 15\": the search used up its steps"
    return
  }

  expect false
}

test "a caller goes on the air only while that's allowed" {
  var driver = Driver.open()
  on_air: List<Request> = [wish(program, studio, 6), wish(caller, studio, 6)]
  driver.keep_separate(caller, studio)
  expect driver.request(on_air) fails Unmet { reason: :declared_separate, .. }

  driver.allow(caller, studio)
  driver.request(on_air)
  expect Link.signals(studio) == [signal(caller, 6), signal(program, 6)]
  expect driver.keep_separate(caller, studio) fails SeparationError.still_requested(request)
    and request == on_air[1]

  driver.request(screening())
  driver.keep_separate(caller, studio)
  expect Link.signals(studio) == [signal(program, 6)]
}

test "a declaration with its ends swapped is refused, since it would protect nothing" {
  var driver = Driver.open()
  expect driver.keep_separate(studio, caller) fails SeparationError.wrong_ends
}

// The screener talks to the caller on a headset, or else on the desk's speaker and microphone.
fn with_headset() -> List<Request> {
  [
    wish(program, studio, 6),
    wish(caller, earphone_a, 6),
    wish(microphone_a, to_caller),
    wish(caller, speaker, 18, fallback_for: earphone_a),
    wish(desk_microphone, to_caller, fallback_for: microphone_a),
  ]
}

test "a call moves to a headset and back, and the studio's nodes get no writes" {
  var driver = Driver.open()
  driver.request(with_headset())
  expect driver.plug(earphone_a) == :empty and driver.plug(studio) is none

  Link.plug(earphone_a, station.office_headset)
  expect driver.handle_interrupt() == [
    :mute(speaker, 10),
    :mute(to_caller, 9),
    :select(5, microphone_a),
    :power_on(microphone_a),
    :power_on(11),
    :power_on(earphone_a),
    :attenuate(earphone_a, 10),
    :attenuate(caller, 5),
    :unmute(to_caller, 9),
    :unmute(earphone_a, 11),
    :power_off(desk_microphone),
    :power_off(10),
    :power_off(speaker),
  ]
  expect driver.plug(microphone_a) is some(:headset(found)) and found.name == "office headset"
  expect Link.signals(earphone_a) == [signal(caller, 15)] and Link.signals(speaker).is_empty()
  expect Link.signals(to_caller) == [signal(microphone_a)]
  expect driver.handle_interrupt().is_empty()

  Link.unplug(earphone_a)
  driver.handle_interrupt()
  expect Link.signals(speaker) == [signal(caller, 18)] and Link.signals(earphone_a).is_empty()
  expect Link.signals(to_caller) == [signal(desk_microphone)]
}

test "headphones that were in before the driver opened use the desk's microphone" {
  Link.plug(earphone_a, station.studio_headphones)
  _ = Driver.open()
  var driver = Driver.open()
  driver.request(with_headset())
  expect Link.signals(earphone_a) == [signal(caller, 6)]
  expect Link.signals(to_caller) == [signal(desk_microphone)]
}

test "a cable in a headset's place gets nothing, and the call doesn't go to the speaker" {
  Link.plug(earphone_a, station.earbuds)
  var driver = Driver.open()
  driver.request(with_headset())
  Link.plug(earphone_a, station.line_cable)

  // A request notices the swap too, if it comes before the interrupt is handled.
  if each(true, false) { driver.handle_interrupt() } else { driver.request(with_headset()) }
  expect driver.plug(earphone_a) == :unknown(station.line_cable)
  expect [earphone_a, speaker, to_caller].all(output => Link.signals(output).is_empty())
  expect Link.signals(studio) == [signal(program, 6)]
}

test "a cable to a 600 ohm line input is taken for studio headphones, and one of 701 ohms isn't" {
  var driver = Driver.open()
  driver.request([wish(caller, earphone_a)])
  Link.plug(earphone_a, Resistance { earphone: 600, microphone: 0 })
  driver.handle_interrupt()
  expect driver.plug(earphone_a) is some(:headset(found)) and found.name == "studio headphones"
  expect Link.signals(earphone_a) == [signal(caller)]

  cable = Resistance { earphone: 701, microphone: 0 }
  Link.plug(earphone_a, cable)
  driver.handle_interrupt()
  expect driver.plug(earphone_a) == :unknown(cable) and driver.states()[0].state == :waiting
  expect Link.signals(earphone_a).is_empty() and Link.powered_count() == 0
}

test "a second headset that doesn't fit is named, and is routed once there's room" {
  var driver = Driver.open()
  second = wish(microphone_b, to_caller)
  Link.plug(earphone_a, station.earbuds)
  driver.request([second, wish(microphone_a, to_caller)])
  before = Chip.open().registers

  Link.plug(earphone_b, station.earbuds)
  expect driver.handle_interrupt() fails Unmet { request, reason: :conflict } and request == second
  expect Chip.open().registers == before

  Link.unplug(earphone_a)
  driver.handle_interrupt()
  expect Link.signals(to_caller) == [signal(microphone_b)]
}

test "earbuds that can't be turned down enough don't get the last headset's volume" {
  var driver = Driver.open()
  Link.plug(earphone_a, station.studio_headphones)
  driver.request([wish(program, studio), wish(program, earphone_a, 50)])
  Link.plug(earphone_a, station.earbuds)
  expect driver.handle_interrupt() fails Unmet { request, .. } and request.output == earphone_a
  expect Link.signals(earphone_a).is_empty() and Link.signals(studio) == [signal(program)]
}

test "a fallback ends even if the headset that should replace it can't be routed" {
  var driver = Driver.open()
  too_quiet = wish(caller, earphone_a, 80)
  driver.request([too_quiet, wish(caller, speaker, fallback_for: earphone_a)])
  Link.plug(earphone_a, station.earbuds)
  expect driver.handle_interrupt() fails Unmet { request, .. } and request == too_quiet
  expect Link.signals(speaker).is_empty() and Link.signals(earphone_a).is_empty()
}

test "a fallback that the link cut short doesn't start once something is plugged in"
    with Link = Recorder {} {
  Link.plug(earphone_a, station.studio_headphones)
  var driver = Driver.open()
  driver.request([
    wish(program, speaker),
    wish(caller, earphone_a, 70),
    wish(caller, speaker, fallback_for: earphone_a),
  ])

  // The link fails after the socket is measured, and before the speaker takes over.
  Link.unplug(earphone_a)
  Link.suffer(Fault(:lost_writes))
  expect driver.handle_interrupt() fails ChipError.no_answer
  Link.mend()
  expect Link.chip.signals(speaker) == [signal(program)]

  // No path can turn the call down far enough for earbuds.
  Link.plug(earphone_a, station.earbuds)
  match each(0..3) {
    0 => expect driver.handle_interrupt() fails Unmet { reason: :too_loud, .. }
    1 => expect driver.request([wish(desk_microphone, speaker)]) fails Unmet { .. }
    else => driver.keep_separate(caller, studio)
  }

  expect Link.chip.signals(speaker) == [signal(program)]

  Link.unplug(earphone_a)
  driver.handle_interrupt()
  expect Link.chip.signals(speaker) == [signal(caller), signal(program)]
}

test "the routes come back after the chip is reset" {
  var driver = Driver.open()
  driver.request(screening())
  before = Chip.open().registers
  Link.reset()
  driver.handle_interrupt()
  expect Chip.open().registers == before
}

test "a pair can't be declared separate until a withdrawal that the link cut short is made again"
    with Link = Recorder {} {
  var driver = Driver.open()
  driver.request([wish(caller, studio)])
  Link.suffer(Fault(:lost_writes))
  expect driver.request([]) fails ChipError.no_answer
  Link.mend()
  expect Link.chip.signals(studio) == [signal(caller)]
  expect driver.keep_separate(caller, studio) fails SeparationError.still_requested(_)

  driver.request([])
  driver.keep_separate(caller, studio)
  expect Link.chip.signals(studio).is_empty()
}

test "a program's own models take the place of the common ones" {
  monitor = Headset { name: "monitor", earphone: Ohms { low: 9000, high: 11_000 }, attenuation: 7 }
  Link.plug(earphone_a, station.line_cable)
  var driver = Driver.open(Options { headsets: [monitor] })
  driver.request([wish(caller, earphone_a)])
  expect driver.plug(earphone_a) == :headset(monitor)
  expect Link.signals(earphone_a) == [signal(caller, 7)]

  Link.plug(earphone_a, station.earbuds)
  driver.handle_interrupt()
  expect driver.plug(earphone_a) == :unknown(station.earbuds)
  expect Link.signals(earphone_a).is_empty()
}

// Node 0 feeds 63 outputs, of which one is a headset socket.
fn chip_with_socket(socket: Node) -> Simulator {
  var parts = List.filled(64, Part { kind: :line_out, inputs: [0], range: 20 })
  parts[0] = Part { kind: :playback }
  parts[socket].kind = :earphone
  Simulator.new(parts)
}

test "a plug and a swap are noticed in either half of a large chip" {
  socket: Node = each(1, 31, 32, 63)
  var large = chip_with_socket(socket)
  var driver = with Link = edit large { Driver.open() }
  with Link = edit large { driver.request([wish(0, socket)]) }

  large.plug(socket, station.earbuds)
  with Link = edit large { driver.handle_interrupt() }
  expect large.signals(socket) == [signal(0, 18)]

  large.plug(socket, station.line_cable)
  with Link = edit large { driver.handle_interrupt() }
  expect large.signals(socket).is_empty()
}

test "a chip with no sockets is restored after a reset too"
    with Link = Simulator.new([Part { kind: :playback }, Part { kind: :line_out, inputs: [0] }]) {
  var driver = Driver.open()
  driver.request([wish(0, 1)])
  Link.reset()
  driver.handle_interrupt()
  expect Link.signals(1) == [signal(0)]
}
