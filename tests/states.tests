// Asks what each request is doing, on the sample chip.

import soundroute { ChipError, Driver, Request, State, Unmet }
import soundroute/protocol { Link }
import soundroute/station {
  caller, desk_microphone, earphone_a, earphone_b, microphone_a, microphone_b, office_headset,
  program, speaker, studio, to_caller,
}
import ./support/calls { states_of }
import ./support/recorder { Fault, Recorder }

with Link = Recorder {}

const requests: List<Request> = [
  Request { name: "the show", source: program, output: studio },
  Request { name: "A talks", source: microphone_a, output: to_caller },
  Request { name: "B talks", source: microphone_b, output: to_caller },
  Request { name: "the desk listens", source: caller, output: speaker, fallback_for: earphone_a },
]

fn started() -> Driver {
  var driver = Driver.open()
  expect driver.states().is_empty()
  driver.request(requests)
  driver
}

test "each request has a line, in the list's order, and the link isn't used" {
  driver = started()
  commands = Link.exchange.calls.size
  expect driver.states().map(status => "{status}") == [
    "\"the show\" is playing",
    "\"A talks\" is waiting",
    "\"B talks\" is waiting",
    "\"the desk listens\" is playing",
  ]
  expect Link.exchange.calls.size == commands
}

test "a refused list changes no state, unless it finds a plug changed" {
  var driver = started()
  no_path = Request { name: "intercom", source: desk_microphone, output: speaker }
  expect driver.request([no_path]) fails Unmet { reason: :no_path, .. }
  expect states_of(driver) == [:playing, :waiting, :waiting, :playing]

  Link.plug(earphone_a, office_headset)
  expect driver.request([no_path]) fails Unmet { reason: :no_path, .. }
  expect states_of(driver) == [:playing, :pending, :waiting, :waiting]
  expect "{driver.states()[1]}" == "\"A talks\" is pending"

  driver.handle_interrupt()
  expect states_of(driver) == [:playing, :playing, :waiting, :waiting]
}

test "every state is unknown from when the link fails until a call finishes the change" {
  var driver = started()
  Link.plug(earphone_b, office_headset)
  Link.suffer(Fault(:lost_commands))
  expect driver.handle_interrupt() fails ChipError.no_answer
  Link.mend()
  expect driver.states().all(status => "{status.state}" == "unknown")

  // This is refused before it gets to the chip.
  expect driver.request(requests + requests) fails Unmet { reason: :duplicate, .. }
  expect states_of(driver) == List.filled(4, State.unknown)

  driver.keep_separate(caller, studio)
  expect states_of(driver) == [:playing, :waiting, :pending, :playing]
}
