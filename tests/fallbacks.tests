// Plugs something in while a fallback plays and a request is unmet, and listens after every
// command.

import soundroute { ChipError, Driver, Reason, Request, Unmet }
import soundroute/protocol { Link, Node }
import soundroute/simulator { Signal, Simulator }
import soundroute/station {
  caller, desk_microphone, earbuds, earphone_a, earphone_b, line_cable, microphone_a, microphone_b,
  office_headset, program, speaker, studio, studio_headphones, to_caller,
}

// A source, an output that it reaches, and its attenuation there.
type Heard = (Node, Node, Int)

shared type Listener {
  chip: Simulator = station.chip(),

  // What has played after every command since `listen` was called.
  unbroken: List<Heard> = [],
}

Listener is Link {
  fn exchange(edit self, command: u16) -> Link.exchange {
    answer = @chip.run(command) else return :refused
    now = @sound()
    @unbroken.retain(heard => now.has(heard))
    :answer(answer)
  }
}

fn Listener.listen(edit self) { @unbroken = @sound() }

fn Listener.sound(self) -> List<Heard> {
  [studio, to_caller, speaker, earphone_a, earphone_b].flat_map(
    output => @chip.signals(output).map(signal => (signal.source, output, signal.attenuation))
  )
}

// Just these routes play, none has had a break, and just this many nodes have power.
fn Listener.plays_on(self, sound: [Heard], powered: Size) -> Bool {
  @sound() == sound and @unbroken == sound and @chip.powered_count() == powered
}

with Link = Listener {}

fn wish(source: Node, output: Node, attenuation: u8 = 0, fallback_for: Node? = none) -> Request {
  Request { name: "{source} to {output}", source, output, attenuation, fallback_for }
}

fn expect_unmet(edit driver: Driver, named: Request, reason: Reason) {
  standing = copy driver.standing
  expect driver.handle_interrupt() fails Unmet(unmet) and unmet == Unmet { request: named, reason }
  expect driver.standing == standing
}

const b_talks = wish(microphone_b, to_caller)

// Makes the demo's requests, and then B plugs in a microphone that there's no room for.
fn screening_with_b_unmet() -> Driver {
  var driver = Driver.open()
  driver.request([
    wish(program, studio, 6),
    wish(caller, earphone_a, 6),
    wish(microphone_a, to_caller),
    b_talks,
    wish(caller, speaker, 18, fallback_for: earphone_a),
    wish(desk_microphone, to_caller, fallback_for: microphone_a),
  ])

  Link.listen()
  Link.chip.plug(earphone_b, office_headset)
  expect_unmet(edit driver, b_talks, :conflict)
  driver
}

test "a headset ends both fallbacks while another is unmet, and plays once there's room" {
  var driver = screening_with_b_unmet()
  Link.chip.plug(earphone_a, office_headset)
  expect_unmet(edit driver, b_talks, :conflict)
  expect Link.plays_on([(program, studio, 6)], powered: 3)

  Link.chip.unplug(earphone_b)
  driver.handle_interrupt()
  expect Link.sound()
    == [(program, studio, 6), (microphone_a, to_caller, 0), (caller, earphone_a, 15)]
  expect Link.chip.powered_count() == 10
}

test "headphones end the speaker's fallback, and leave the microphone's playing" {
  var driver = screening_with_b_unmet()
  Link.chip.plug(earphone_a, studio_headphones)
  expect_unmet(edit driver, b_talks, :conflict)
  expect Link.plays_on([(program, studio, 6), (desk_microphone, to_caller, 0)], powered: 7)
}

test "an unidentified plug ends a fallback too" {
  var driver = Driver.open()
  too_quiet = wish(program, earphone_b, 80)
  driver.request([too_quiet, wish(caller, speaker, 18, fallback_for: earphone_a)])
  Link.listen()
  Link.chip.plug(earphone_b, earbuds)
  expect_unmet(edit driver, too_quiet, :too_loud)
  expect Link.plays_on([(caller, speaker, 18)], powered: 3)

  Link.chip.plug(earphone_a, line_cable)
  expect_unmet(edit driver, too_quiet, :too_loud)
  expect Link.plays_on([], powered: 0)
}

// The speaker and earphone B both get the caller and the program, through mixer 7.
fn shared_mix(others: [Request]) -> Driver {
  Link.chip.plug(earphone_b, studio_headphones)
  var driver = Driver.open()
  driver.request(
    [
      wish(caller, speaker, 6, fallback_for: earphone_a),
      wish(program, speaker, 6),
      wish(caller, earphone_b, 6),
      wish(program, earphone_b, 6),
    ] + others
  )

  expect Link.sound().size == 4 and Link.chip.powered_count() == 7
  Link.listen()
  driver
}

test "a fallback that shares every wire takes the routes on the one nearest its output" {
  too_quiet = wish(program, earphone_a, 80)
  var driver = shared_mix([too_quiet])
  Link.chip.plug(earphone_a, earbuds)
  expect_unmet(edit driver, too_quiet, :too_loud)
  expect Link.plays_on([(caller, earphone_b, 6), (program, earphone_b, 6)], powered: 5)
}
