// Plugs something in while a fallback plays and a request is unmet, and listens after every
// write.

import random
import soundroute { ChipError, Driver, Reason, Request, Unmet }
import soundroute/protocol { Link, Node }
import soundroute/simulator { Part }
import soundroute/station {
  caller, desk_microphone, earbuds, earphone_a, earphone_b, line_cable, microphone_a, microphone_b,
  office_headset, program, speaker, studio, studio_headphones, to_caller,
}
import ../fixtures/builders { wish }
import ./support/calls { states_of }
import ./support/desks { left_without, pick }
import ./support/probes { Heard, Path }
import ./support/recorder { Fault, Recorder }

with Link = Recorder {}

fn expect_unmet(edit driver: Driver, named: Request, reason: Reason) {
  standing = copy driver.standing
  expect driver.handle_interrupt() fails Unmet(unmet) and unmet == Unmet { request: named, reason }
  expect driver.standing == standing
}

// Just these routes play, none has had a break, and just this many nodes have power.
fn plays_on(heard: [Heard], powered: Size) -> Bool {
  Link.heard() == heard and Link.unbroken() == heard and Link.chip.powered_count() == powered
}

const b_talks = wish(microphone_b, to_caller)

// Makes the demo's requests, and then B plugs in a microphone that there's no room for.
fn screening_with_b_unmet() -> Driver {
  var driver = Driver.open()
  driver.request([
    wish(program, studio, 6),
    wish(caller, earphone_a, 6),
    wish(microphone_a, to_caller),
    b_talks,
    wish(caller, speaker, 18, fallback_for: earphone_a),
    wish(desk_microphone, to_caller, fallback_for: microphone_a),
  ])

  Link.forget()
  Link.plug(earphone_b, office_headset)
  expect_unmet(edit driver, b_talks, :conflict)
  driver
}

test "a headset ends both fallbacks while another is unmet, and plays once there's room" {
  var driver = screening_with_b_unmet()
  Link.plug(earphone_a, office_headset)
  expect_unmet(edit driver, b_talks, :conflict)
  expect plays_on([(program, studio, 6)], powered: 3)

  Link.unplug(earphone_b)
  driver.handle_interrupt()
  expect Link.heard()
    == [(program, studio, 6), (microphone_a, to_caller, 0), (caller, earphone_a, 15)]
  expect Link.chip.powered_count() == 10
}

test "headphones end the speaker's fallback, and leave the microphone's playing" {
  var driver = screening_with_b_unmet()
  Link.plug(earphone_a, studio_headphones)
  expect_unmet(edit driver, b_talks, :conflict)
  expect plays_on([(program, studio, 6), (desk_microphone, to_caller, 0)], powered: 7)
}

test "a fallback doesn't start until an essential request that's unmet has room" {
  var driver = Driver.open()
  driver.request([
    wish(caller, earphone_a),
    wish(caller, speaker, fallback_for: earphone_a),
    wish(desk_microphone, to_caller),
    b_talks,
  ])

  Link.plug(earphone_a, office_headset)
  driver.handle_interrupt()
  Link.plug(earphone_b, office_headset)
  expect_unmet(edit driver, b_talks, :conflict)
  Link.unplug(earphone_a)
  expect_unmet(edit driver, b_talks, :conflict)
  expect Link.heard() == [(desk_microphone, to_caller, 0)]
  expect states_of(driver) == [:waiting, :pending, :playing, :pending]

  Link.unplug(earphone_b)
  driver.handle_interrupt()
  expect Link.heard() == [(desk_microphone, to_caller, 0), (caller, speaker, 0)]
}

test "an unidentified plug ends a fallback too" {
  var driver = Driver.open()
  too_quiet = wish(program, earphone_b, 80)
  driver.request([too_quiet, wish(caller, speaker, 18, fallback_for: earphone_a)])
  Link.forget()
  Link.plug(earphone_b, earbuds)
  expect_unmet(edit driver, too_quiet, :too_loud)
  expect plays_on([(caller, speaker, 18)], powered: 3)

  Link.plug(earphone_a, line_cable)
  expect_unmet(edit driver, too_quiet, :too_loud)
  expect plays_on([], powered: 0)
}

// The speaker and earphone B both get the caller and the program, through mixer 7.
fn shared_mix(others: [Request]) -> Driver {
  Link.plug(earphone_b, studio_headphones)
  var driver = Driver.open()
  driver.request(
    [
      wish(caller, speaker, 6, fallback_for: earphone_a),
      wish(program, speaker, 6),
      wish(caller, earphone_b, 6),
      wish(program, earphone_b, 6),
    ] + others
  )

  expect Link.heard().size == 4 and Link.chip.powered_count() == 7
  Link.forget()
  driver
}

test "a fallback that shares every wire takes the routes on the one nearest its output" {
  too_quiet = wish(program, earphone_a, 80)
  var driver = shared_mix([too_quiet])
  Link.plug(earphone_a, earbuds)
  expect_unmet(edit driver, too_quiet, :too_loud)
  expect plays_on([(caller, earphone_b, 6), (program, earphone_b, 6)], powered: 5)
}

// Makes a call fail, so that the next one reads the chip again, even if it's a declaration.
fn cut_a_call_short(edit driver: Driver, fault: Fault = Fault(:lost_commands)) {
  Link.suffer(fault)
  expect driver.handle_interrupt() fails ChipError.no_answer
  Link.mend()
}

test "a fallback takes the same routes with it if the link fails first" {
  too_quiet = wish(program, earphone_a, 80)
  var driver = shared_mix([too_quiet])
  Link.plug(earphone_a, earbuds)

  // The call finds the earbuds, and its first write is lost.
  cut_a_call_short(edit driver, Fault(:lost_writes))
  expect_unmet(edit driver, too_quiet, :too_loud)
  expect plays_on([(caller, earphone_b, 6), (program, earphone_b, 6)], powered: 5)
}

test "a declaration that finds a plug ends its fallback, and leaves the headset to the interrupt" {
  var driver = Driver.open()
  driver.request([
    wish(program, studio, 6),
    wish(caller, earphone_a, 6),
    wish(caller, speaker, 18, fallback_for: earphone_a),
  ])

  Link.forget()
  Link.plug(earphone_a, office_headset)
  cut_a_call_short(edit driver)
  driver.keep_separate(caller, studio)
  expect plays_on([(program, studio, 6)], powered: 3)

  driver.handle_interrupt()
  expect Link.heard() == [(program, studio, 6), (caller, earphone_a, 15)]
}

test "the routes that share a fallback's wires go on if there's a valid routing, in any call" {
  var driver = shared_mix([])
  Link.plug(earphone_a, earbuds)
  if each(true, false) {
    driver.handle_interrupt()
  } else {
    cut_a_call_short(edit driver)
    driver.keep_separate(caller, studio)
  }

  expect Link.heard() == [(program, speaker, 6), (caller, earphone_b, 6), (program, earphone_b, 6)]
}

// Makes a chip with one path at most between any two nodes, and returns it with its paths to the
// line outputs. Its last two nodes are sockets.
fn chip_of_shared_wires(edit rng: random.Rng) -> (List<Part>, List<Path>) {
  var parts = List.filled(4, Part { kind: :playback })
  var paths_to = List<List<Path>>.filled_by(4, source => [[source]])
  for node in 4..13 {
    is_mixer = node < 9
    var inputs = List<Node>(), arriving = List<Path>()
    for _ in 0..if is_mixer { 3 } else { 1 } {
      input: Node = if is_mixer { rng.below(node) } else { 4 + rng.below(5) }
      if paths_to[input].any(path => arriving.any(other => other[0] == path[0])) { continue }
      inputs.push(input)
      arriving.extend(paths_to[input])
    }

    parts.push(Part { kind: if is_mixer { :mixer } else { :line_out }, inputs })
    paths_to.push(arriving.map(path => path + [node]).sorted())
  }

  (parts + List.filled(2, Part { kind: :earphone, inputs: [0] }), paths_to[9..].flat_map(p => p))
}

test "whichever call finds the plugs, their fallbacks end, with no more than they must" (
  seed: u64,
) {
  set_time_limit(120s)
  var rng = random.new(seed)
  (parts, paths) = chip_of_shared_wires(edit rng)
  Link.start_over(parts)
  requests = paths.map(path => wish(path[0], path[path.size - 1], fallback_for: pick(edit rng, [
    none,
    none,
    13,
    14,
  ])))
  var driver = Driver.open()
  driver.request(requests + [wish(0, 13, 80)])

  Link.forget()
  plugged: List<Node> = pick(edit rng, [[13], [13, 14]])
  Link.plug(13, earbuds)
  if plugged.has(14) { Link.plug(14, line_cable) }
  match rng.below(3) {
    0 => expect driver.handle_interrupt() fails Unmet { reason: :too_loud, .. }
    1 => expect driver.request([wish(0, 13, 70)]) fails Unmet { reason: :too_loud, .. }
    else => {
      cut_a_call_short(edit driver)
      driver.keep_separate(1, 13)
    }
  }

  var ending = List<Path>(), going_on = List<Path>()
  for i, path in paths {
    is_ending = requests[i].fallback_for is some(socket) and plugged.has(socket)
    if is_ending { ending.push(path) } else { going_on.push(path) }
  }

  left = left_without(ending, going_on)
  expect plays_on(
    left.map(path => (path[0], path[path.size - 1], 0)),
    powered: Set.of(left.flat_map(path => path)).size,
  )
}
