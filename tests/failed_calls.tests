// Makes a call fail on the sample chip, and listens to what the next ones do.

import soundroute { ChipError, Driver, Hold, Priority, Request, State }
import soundroute/protocol { Link, Node }
import soundroute/simulator { Signal }
import soundroute/station {
  caller, earphone_a, earphone_b, microphone_a, microphone_b, office_headset, program, studio,
  to_caller,
}
import ./desks { nothing }
import ./recorder { Outage, Recorder }

with Link = Recorder {}

fn wish(source: Node, output: Node, attenuation: u8 = 0, priority: Priority? = none) -> Request {
  Request { name: "{source} to {output}", source, output, attenuation, priority }
}

const show = wish(program, studio)
const on_air = wish(caller, studio, 6)
const a_talks = wish(microphone_a, to_caller, priority: 5)
const b_talks = wish(microphone_b, to_caller, priority: 5)

fn playing(requests: [Request]) -> Driver {
  var driver = Driver.open()
  driver.request(requests)
  Link.forget()
  driver
}

// The link works again afterward.
fn fail_to_request(edit driver: Driver, requests: [Request], outage: Outage) {
  Link.suffer(outage)
  expect driver.request(requests) fails ChipError.no_answer
  Link.suffer(none)
}

fn states_of(driver: Driver) -> List<State> { driver.states().map(status => status.state) }

test "taking back a list that changed nothing takes no writes" {
  var driver = playing([show])
  fail_to_request(edit driver, [show, on_air], :writes_after(0))
  expect driver.request([show]).is_empty()
}

test "taking back a list whose writes all arrived leaves the show on its new path" {
  var driver = playing([show])
  fail_to_request(edit driver, [show, on_air], :answers_after(7))
  expect Link.chip.signals(studio).size == 2
  expect driver.request([show]) == [:mute(6, caller), :power_off(caller)]
}

test "a headset that goes in and out around a failed interrupt takes no writes" {
  var driver = playing([show, wish(microphone_a, studio, 6, priority: 5)])
  Link.plug(earphone_a, office_headset)
  Link.suffer(:writes_after(0))
  expect driver.handle_interrupt() fails ChipError.no_answer

  Link.suffer(none)
  Link.plug(earphone_a, nothing)
  expect driver.handle_interrupt().is_empty()
}

test "a screener who was heard all along keeps the line in a tie" {
  for socket in [earphone_a, earphone_b] { Link.plug(socket, office_headset) }
  var driver = playing([a_talks, b_talks])
  fail_to_request(edit driver, [b_talks], :writes_after(0))
  expect driver.request([a_talks, b_talks]).is_empty()
  expect states_of(driver) == [:playing, :held(Hold { reason: :conflict, rival: a_talks })]
  expect Link.chip.signals(to_caller) == [Signal { source: microphone_a, attenuation: 0 }]
}
