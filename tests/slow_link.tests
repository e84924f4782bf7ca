// Runs the driver over a link that really waits, as a board's does.

import sim
import soundroute { Driver, Request }
import soundroute/protocol { Link }
import soundroute/simulator { Simulator }
import soundroute/station { caller, earphone_a, program, studio }
import ./support/probes { signal }

type SlowLink { chip: Simulator = station.chip() }

SlowLink is Link {
  fn exchange(edit self, command: u16) -> Link.exchange {
    Sim.delay(2)
    if sim.should_fail("lose") { return :lost }
    if sim.should_fail("reset") { @chip.reset() }
    :answer(@chip.run(command) else return :refused)
  }
}

const requests: List<Request> = [
  Request { name: "the show", source: program, output: studio },
  Request { name: "the call", source: caller, output: earphone_a },
]

test "a headset plays six commands after its interrupt" with Link = SlowLink {} {
  sim.set_max_delay(0ms)  // Only the link's own 2 ms for each command should count.
  var driver = Driver.open()
  driver.request(requests)
  Link.chip.plug(earphone_a, station.studio_headphones)
  start = Clock.monotonic()
  driver.handle_interrupt()
  expect Clock.monotonic() - start == 12ms
  expect Link.chip.signals(earphone_a) == [signal(caller)]
}

// The data sheet rules out a command that arrives after a later one.
test "after any fault, making the call again finishes the change" with Link = SlowLink {} {
  Link.chip.plug(earphone_a, station.studio_headphones)
  var driver = Driver.open()
  driver.request([Request { name: "on air", source: caller, output: studio }])
  simulate(except: [:late_request], () => {
    _ = driver.request(requests) catch _ {}
  })

  driver.request(requests)
  expect Link.chip.signals(studio) == [signal(program)]
  expect Link.chip.signals(earphone_a) == [signal(caller)]
}
