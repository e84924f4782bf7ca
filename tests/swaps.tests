// Swaps a playing headset for one that's played more quietly, and listens after every write.

import soundroute { ChipError, Driver, Request, Write }
import soundroute/protocol { Link, Node }
import soundroute/station {
  caller, earbuds, earphone_a, earphone_b, microphone_a, program, studio, studio_headphones,
}
import ../fixtures/builders { wish }
import ./support/probes { signal }
import ./support/recorder { Fault, Recorder }

with Link = Recorder {}

const listens = wish(caller, earphone_a)
const with_sidetone: List<Request> = [listens, wish(microphone_a, earphone_a)]
const with_show: List<Request> = [listens, wish(program, studio), wish(microphone_a, studio, 6)]
const mute_a = Write.mute(earphone_a, 11)

// Plays the requests with studio headphones in A, and then swaps in earbuds.
fn swapped(requests: [Request]) -> Driver {
  Link.plug(earphone_a, studio_headphones)
  var driver = Driver.open()
  driver.request(requests)
  Link.plug(earphone_a, earbuds)
  Link.forget()
  driver
}

// The route is silent from the first write until it starts at 18.
fn starts_at_18(source: Node) -> Bool {
  var volumes = Link.volumes(source, earphone_a)
  volumes.dedup()
  volumes == [none, 18]
}

test "earbuds are muted first, and their routes start at their volume" {
  var driver = swapped(with_sidetone)
  expect driver.handle_interrupt()[0] == mute_a
  expect starts_at_18(caller) and starts_at_18(microphone_a)
}

test "a route that moves while earbuds are muted still gets ready first" {
  var driver = swapped(with_show)
  expect driver.handle_interrupt()[0] == mute_a
  expect starts_at_18(caller)

  // With its unmute, that's six writes.
  expect Link.volumes(program, studio).count(volume => volume is none) == 5
  expect Link.chip.signals(studio)[0] == signal(program)
}

test "if the link fails before earbuds are muted, the next interrupt mutes them first" {
  var driver = swapped(each(with_sidetone, with_show))
  Link.suffer(Fault(:lost_writes))
  expect driver.handle_interrupt() fails ChipError.no_answer

  Link.mend()
  expect driver.handle_interrupt()[0] == mute_a
  expect starts_at_18(caller)
}

test "earbuds are muted first, even if a failed interrupt found the socket empty in between" {
  Link.plug(earphone_a, studio_headphones)
  var driver = Driver.open()
  driver.request([listens])
  Link.unplug(earphone_a)
  Link.forget()
  Link.suffer(Fault(:lost_writes))
  expect driver.handle_interrupt() fails ChipError.no_answer

  Link.mend()
  Link.plug(earphone_a, earbuds)
  expect driver.handle_interrupt()[0] == mute_a
  expect starts_at_18(caller)
}

test "two earphones are both muted before either is turned down" {
  Link.plug(earphone_b, studio_headphones)
  var driver = swapped([listens, wish(program, earphone_b)])
  Link.plug(earphone_b, earbuds)
  writes = driver.handle_interrupt()
  expect writes[..2].has(mute_a) and writes[..2].has(:mute(earphone_b, 12))
}

test "a swap for a headset that's played more loudly only turns it up" {
  var driver = swapped([listens])
  driver.handle_interrupt()
  Link.plug(earphone_a, studio_headphones)
  expect driver.handle_interrupt() == [:attenuate(caller, 0), :attenuate(earphone_a, 0)]
}
