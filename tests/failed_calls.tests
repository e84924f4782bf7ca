// Makes a call fail on the sample chip, and listens to what the next ones do.

import soundroute { ChipError, Driver, Hold, Options, Request, SeparationError, Unmet }
import soundroute/protocol { Link }
import soundroute/simulator { Part }
import soundroute/station {
  caller, desk_microphone, earphone_a, earphone_b, line_cable, microphone_a, microphone_b,
  office_headset, program, speaker, studio, studio_headphones, to_caller,
}
import ../fixtures/builders { crossbar, wish }
import ./support/calls { states_of }
import ./support/probes { command, signal }
import ./support/recorder { Fault, Recorder }

with Link = Recorder {}

const show = wish(program, studio)
const on_air = wish(caller, studio, 6)
const a_talks = wish(microphone_a, to_caller, priority: 5)
const b_talks = wish(microphone_b, to_caller, priority: 5)

fn playing(requests: [Request]) -> Driver {
  var driver = Driver.open()
  driver.request(requests)
  Link.forget()
  driver
}

// The link works again afterward.
fn fail_to_request(edit driver: Driver, requests: [Request], fault: Fault) {
  Link.suffer(fault)
  expect driver.request(requests) fails ChipError.no_answer
  Link.mend()
}

test "taking back a list that changed nothing takes no writes" {
  var driver = playing([show])
  fail_to_request(edit driver, [show, on_air], Fault(:lost_writes))
  expect driver.request([show]).is_empty()
}

test "taking back a list whose writes all arrived leaves the show on its new path" {
  var driver = playing([show])
  fail_to_request(edit driver, [show, on_air], Fault(:lost_write_answers, after_writes: 7))
  expect Link.chip.signals(studio).size == 2
  expect driver.request([show]) == [:mute(6, caller), :power_off(caller)]
}

test "a headset that goes in and out around a failed interrupt takes no writes" {
  var driver = playing([show, wish(microphone_a, studio, 6, priority: 5)])
  Link.plug(earphone_a, office_headset)
  Link.suffer(Fault(:lost_writes))
  expect driver.handle_interrupt() fails ChipError.no_answer

  Link.mend()
  Link.unplug(earphone_a)
  expect driver.handle_interrupt().is_empty()
}

test "a screener who was heard all along keeps the line in a tie" {
  for socket in [earphone_a, earphone_b] { Link.plug(socket, office_headset) }
  var driver = playing([a_talks, b_talks])
  fail_to_request(edit driver, [b_talks], Fault(:lost_writes))
  expect driver.request([a_talks, b_talks]).is_empty()
  expect states_of(driver) == [:playing, :held(Hold { reason: :conflict, rival: a_talks })]
  expect Link.chip.signals(to_caller) == [signal(microphone_a)]
}

fn has_no_break(request: Request) -> Bool {
  Link.volumes(request.source, request.output).all(volume => volume is not none)
}

fn is_never_heard(request: Request) -> Bool {
  Link.volumes(request.source, request.output).all(volume => volume is none)
}

test "no later call puts a failed list's caller on the air" {
  Link.plug(earphone_a, office_headset)
  first: List<Request> = [show, wish(microphone_a, to_caller), wish(microphone_b, to_caller)]
  var driver = playing(first)
  fail_to_request(edit driver, first + [on_air], Fault(:lost_commands, after_writes: 1))

  Link.plug(earphone_b, office_headset)
  expect driver.request(first) fails Unmet { request, .. } and request == first[2]
  expect driver.handle_interrupt() fails Unmet { request, .. } and request == first[2]

  Link.unplug(earphone_b)
  driver.handle_interrupt()
  driver.keep_separate(caller, studio)
  expect is_never_heard(on_air) and has_no_break(show) and has_no_break(first[1])
}

test "no later call takes the show off the air for a failed list" {
  var driver = playing([show])
  fail_to_request(edit driver, [wish(caller, speaker)], Fault(:lost_writes))
  match each(0..3) {
    0 => expect driver.request([show, wish(desk_microphone, speaker)]) fails Unmet {
      reason: :no_path,
      ..,
    }
    1 => driver.keep_separate(microphone_a, studio)
    else => driver.handle_interrupt()
  }

  expect Link.history.is_empty() and driver.standing == [show] and states_of(driver) == [:playing]
}

test "a caller whom a failed list took off the air stays off until a list asks again" {
  var driver = playing([show, on_air])
  fail_to_request(edit driver, [show], Fault(:lost_commands, after_writes: 1))
  driver.handle_interrupt()
  expect has_no_break(show) and is_never_heard(on_air)
  expect states_of(driver) == [:playing, :pending]
  expect driver.keep_separate(caller, studio) fails SeparationError.still_requested(_)

  driver.request([show, on_air])
  expect states_of(driver) == [:playing, :playing] and Link.chip.signals(studio).size == 2
}

test "a caller whose withdrawal never reached the chip plays on, but not after a reset" {
  var driver = playing([show, on_air])
  fail_to_request(edit driver, [show], each(Fault(:lost_commands), Fault(:lost_writes)))
  expect driver.handle_interrupt().is_empty() and states_of(driver) == [:playing, :playing]

  Link.reset()
  driver.handle_interrupt()
  expect is_never_heard(on_air) and states_of(driver) == [:playing, :pending]
}

test "a route that a failed list left out ends if it would have to move" {
  second = wish(microphone_a, studio, 6)
  var driver = playing([show, second])
  fail_to_request(edit driver, [second], Fault(:lost_writes))
  Link.plug(earphone_a, office_headset)
  driver.handle_interrupt()
  expect Link.chip.signals(studio) == [signal(microphone_a, 6)]
  expect states_of(driver) == [:pending, :playing]
}

test "a declaration doesn't restart a route that was left out, to finish a failed interrupt" {
  second = wish(microphone_a, studio, 6)
  var driver = playing([show, second])
  Link.plug(earphone_a, office_headset)
  Link.suffer(Fault(:lost_writes))
  expect driver.handle_interrupt() fails ChipError.no_answer

  fail_to_request(edit driver, [second], Fault(:lost_commands))
  driver.keep_separate(caller, studio)
  expect states_of(driver) == [:pending, :playing]
}

test "the show comes back without the caller, though they shared every wire" {
  Link.plug(earphone_a, studio_headphones)
  others: List<Request> = [show, wish(program, earphone_a), wish(caller, earphone_a, 6)]
  var driver = playing(others + [on_air])
  fail_to_request(edit driver, others, Fault(:lost_commands, after_writes: 1))
  expect Link.chip.signals(studio).is_empty()

  match each(0..3) {
    0 => expect driver.request([wish(desk_microphone, speaker)]) fails Unmet { .. }
    1 => driver.keep_separate(microphone_a, studio)
    else => driver.handle_interrupt()
  }

  expect states_of(driver) == [:playing, :playing, :playing, :pending]
  expect is_never_heard(on_air) and has_no_break(others[1]) and has_no_break(others[2])
}

test "a declaration first mutes a pair that a failed list joined" {
  var driver = playing([show])
  fail_to_request(edit driver, [show, on_air], Fault(:lost_write_answers, after_writes: 7))
  Link.forget()
  driver.keep_separate(caller, studio)
  expect is_never_heard(on_air) and has_no_break(show) and Link.history.size == 2
}

// Nine sources share eight buses. Outputs 26 to 33 can each have any bus, and 34 only the first.
// The last two are earphones.
fn crossbar_with_earphones() -> List<Part> {
  var parts = crossbar(9, 8)
  parts[33].kind = :earphone
  parts[34] = Part { kind: :earphone, inputs: [9] }
  parts
}

// The search uses most of its steps on the request with a priority, before it ends the first seat.
test "a headset that fits isn't given up because a route that was left out has to end" {
  set_time_limit(120s)
  max_steps = 10 * each(15..40)
  requests =
    List.filled_by(7, seat => wish(seat, 26 + seat)) + [wish(7, 33, priority: 1), wish(8, 34)]
  states = [false, true].map(is_cut_short => {
    Link.start_over(crossbar_with_earphones())
    var driver = Driver.open(Options { max_steps })
    driver.request(requests)
    Link.forget()
    if is_cut_short {
      fail_to_request(edit driver, requests[1..], Fault(:lost_commands))
    }

    for socket in [33, 34] { Link.plug(socket, studio_headphones) }
    _ = driver.handle_interrupt() catch Unmet(_) {}
    states_of(driver)
  })

  expect states[1][8] == states[0][8]
  expect (states[1][0] is :pending) == (states[1][8] is :playing)
}

// The link works again afterward.
fn fail_to_handle_interrupt(edit driver: Driver, fault: Fault) {
  Link.suffer(fault)
  expect driver.handle_interrupt() fails ChipError.no_answer
  Link.mend()
}

test "a swapped plug is muted by the 3rd command, or by the 35th after a link failure" {
  (has_failed, questions) = each((false, 2), (true, 34))
  Link.plug(earphone_a, office_headset)
  var driver = playing([wish(caller, earphone_a)])
  if has_failed { fail_to_handle_interrupt(edit driver, Fault(:lost_commands)) }

  Link.plug(earphone_a, line_cable)
  first = Link.exchange.calls.size
  driver.handle_interrupt()
  commands = Link.exchange.calls[first..].map(call => call.args.command)
  expect commands.find(command(:mute, earphone_a, 11)) == questions
}

test "a refused list finishes an interrupt that failed" {
  var driver = playing([show, wish(microphone_a, studio, 6, priority: 5)])
  Link.plug(earphone_a, office_headset)
  fail_to_handle_interrupt(edit driver, Fault(:lost_writes))

  expect driver.request([show, wish(desk_microphone, speaker)]) fails Unmet { reason: :no_path, .. }
  expect Link.chip.signals(studio) == [signal(program), signal(microphone_a, 6)]
  expect states_of(driver) == [:playing, :playing]
}

test "a route that a failed list left out plays on until its headset is swapped" {
  listens = wish(caller, earphone_a)
  Link.plug(earphone_a, office_headset)
  var driver = playing([show, listens])
  fail_to_request(edit driver, [show], Fault(:lost_writes))
  expect driver.handle_interrupt().is_empty()
  expect Link.chip.signals(earphone_a) == [signal(caller, 9)]

  Link.plug(earphone_a, studio_headphones)
  driver.handle_interrupt()
  expect Link.chip.signals(earphone_a).is_empty() and states_of(driver) == [:playing, :pending]

  driver.request([show, listens])
  expect Link.chip.signals(earphone_a) == [signal(caller)]
  expect has_no_break(show)
}

test "a caller who was left out ends again, if the list that brought them back fails too" {
  var driver = playing([show, on_air])
  fail_to_request(edit driver, [show], Fault(:lost_commands, after_writes: 1))
  expect Link.writes == [command(:mute, 6, caller)]

  fail_to_request(edit driver, [show, on_air], Fault(:lost_write_answers))
  expect Link.volumes(caller, studio) == [none, 6]

  expect driver.handle_interrupt() == [:mute(6, caller), :power_off(caller)]
  expect states_of(driver) == [:playing, :pending] and has_no_break(show)
}

test "a microphone that a failed list silenced doesn't keep the other off the line" {
  both: List<Request> = [wish(microphone_a, to_caller), wish(microphone_b, to_caller)]
  Link.plug(earphone_a, office_headset)
  var driver = playing(both)
  fail_to_request(edit driver, both[1..], Fault(:lost_commands, after_writes: 1))
  expect Link.chip.signals(to_caller).is_empty()

  Link.plug(earphone_b, office_headset)
  driver.handle_interrupt()
  expect Link.chip.signals(to_caller) == [signal(microphone_b)]
  expect states_of(driver) == [:pending, :playing]
}
