// Gives requests priorities on the sample chip, and listens after every write.

import soundroute { ChipError, Driver, Hold, Request, SeparationError, State, Unmet }
import soundroute/protocol { Link, Node }
import soundroute/station {
  caller, desk_microphone, earbuds, earphone_a, earphone_b, microphone_a, microphone_b,
  office_headset, program, speaker, studio, studio_headphones, to_caller,
}
import ../fixtures/builders { wish }
import ./support/calls { states_of }
import ./support/probes { Heard, powers_only_what_plays }
import ./support/recorder { Fault, Recorder }

with Link = Recorder {}

const show = Request { name: "the show", source: program, output: studio, attenuation: 6 }
const a_listens = Request { ..wish(caller, earphone_a, 6, priority: 5), name: "A listens" }
const a_talks = Request { ..wish(microphone_a, to_caller, priority: 5), name: "A talks" }
const b_talks = Request { ..wish(microphone_b, to_caller, priority: 3), name: "B talks" }

const desk_listens = Request {
  ..wish(caller, speaker, 18, priority: 1, fallback_for: earphone_a),
  name: "the desk listens",
}

const desk_talks = Request {
  ..wish(desk_microphone, to_caller, priority: 1, fallback_for: microphone_a),
  name: "the desk talks",
}

// The desk list, with these in place of the requests that have their names.
fn desk_list(changed: [Request] = []) -> List<Request> {
  [show, a_listens, a_talks, b_talks, desk_listens, desk_talks].map(
    request => changed.first_where(other => other.name == request.name) else request
  )
}

fn heard(request: Request, extra: Int = 0) -> Heard {
  (request.source, request.output, request.attenuation + extra)
}

// The requests have these states. Just the playing ones are heard, those into earphone A with
// `extra` dB more, and only their nodes have power.
fn expect_states(driver: Driver, states: [State], extra: Int = 0) {
  expect driver.states().map(status => status.request) == driver.standing
  expect states_of(driver) == states

  playing = driver.states().filter(status => status.state is :playing).map(status => status.request)
  sound =
    playing.map(request => heard(request, if request.output == earphone_a { extra } else { 0 }))
  expect Link.heard().sorted() == sound.sorted()
  expect powers_only_what_plays(Link.chip)
}

fn plug(edit driver: Driver, socket: Node, headset: protocol.Resistance) {
  Link.plug(socket, headset)
  driver.handle_interrupt()
}

fn unplug(edit driver: Driver, socket: Node) {
  Link.unplug(socket)
  driver.handle_interrupt()
}

fn started(requests: [Request]) -> Driver {
  var driver = Driver.open()
  driver.request(requests)
  Link.forget()
  driver
}

fn beaten_by(rival: Request) -> State { :held(Hold { reason: :conflict, rival }) }

// Both screeners plug in, and then A swaps her headset and leaves.
fn after_a_shift() -> Driver {
  var driver = started(desk_list())
  expect_states(driver, [:playing, :waiting, :waiting, :waiting, :playing, :playing])

  only_b: List<State> = [:playing, :waiting, :waiting, :playing, :playing, beaten_by(b_talks)]
  plug(edit driver, earphone_b, office_headset)
  expect_states(driver, only_b)
  expect "{driver.states()[5]}" == "\"the desk talks\" is held: it doesn't fit beside \"B talks\""

  plug(edit driver, earphone_a, office_headset)
  expect_states(driver, both_plugged_in(), extra: 9)

  plug(edit driver, earphone_a, earbuds)
  expect_states(driver, both_plugged_in(), extra: 18)

  unplug(edit driver, earphone_a)
  expect_states(driver, only_b)
  driver
}

fn both_plugged_in() -> List<State> {
  [:playing, :playing, :playing, beaten_by(a_talks), :waiting, :waiting]
}

test "the line goes to the microphone with the highest priority, and the show is never muted" {
  _ = after_a_shift()
  expect Link.unbroken() == [heard(show)]
}

test "a held request still stands, and states are unknown while the link is down" {
  var driver = after_a_shift()
  (states, writes) = (driver.states(), Link.writes)
  expect driver.keep_separate(desk_microphone, to_caller) fails SeparationError.still_requested(
    request
  ) and request == desk_talks

  driver.keep_separate(caller, studio)
  expect driver.request(desk_list() + [wish(caller, studio, 6, priority: 1)]) fails Unmet {
    reason: :declared_separate,
    ..,
  }

  expect Link.writes == writes and driver.states() == states

  Link.suffer(Fault(:lost_commands))
  expect plug(edit driver, earphone_a, office_headset) fails ChipError.no_answer
  expect states_of(driver) == List.filled(6, State.unknown)

  Link.mend()
  driver.handle_interrupt()
  expect_states(driver, both_plugged_in(), extra: 9)
}

test "on a tie the playing request keeps the line, even at a new volume" {
  equal = Request { ..b_talks, priority: 5 }
  var driver = started(desk_list([equal]))
  plug(edit driver, earphone_b, office_headset)
  Link.forget()
  plug(edit driver, earphone_a, office_headset)
  expect Link.unbroken().has(heard(equal))
  expect_states(driver, [:playing, :playing, beaten_by(equal), :playing, :waiting, :waiting], 9)
  expect driver.handle_interrupt().is_empty()

  quieter = Request { ..equal, attenuation: 3 }
  expect driver.request(desk_list([quieter])).all(write => write is :attenuate(_, _))
  expect_states(driver, [:playing, :playing, beaten_by(quieter), :playing, :waiting, :waiting], 9)

  higher = Request { ..a_talks, priority: 6 }
  driver.request(desk_list([quieter, higher]))
  expect_states(driver, [:playing, :playing, :playing, beaten_by(higher), :waiting, :waiting], 9)
}

test "a swapped headset's route counts as not playing in a tie" {
  var driver = started(desk_list([Request { ..b_talks, priority: 5 }]))
  plug(edit driver, earphone_b, office_headset)
  plug(edit driver, earphone_a, office_headset)
  plug(edit driver, earphone_b, earbuds)
  expect_states(driver, both_plugged_in(), extra: 9)
}

// These take both mixers.
fn two_mixes() -> List<Request> {
  [speaker, earphone_a].flat_map(output => [caller, program].map(source => wish(source, output, 6)))
}

test "a request plays if one that's behind it lets it share a mixer" {
  Link.plug(earphone_a, studio_headphones)
  five = two_mixes() + [wish(caller, studio, 6, priority: 9)]
  var driver = started(five)
  expect_states(driver, [:playing, :playing, :playing, :playing, beaten_by(five[3])])

  driver.request(five + [Request { ..show, priority: 1 }])
  expect_states(driver, List.filled(6, State.playing))
}

test "on a tie a request that plays as asked goes ahead of one whose volume changes" {
  Link.plug(earphone_a, office_headset)
  second = wish(program, earphone_a, 12, priority: 5)
  var driver = started([a_listens, second, show])
  expect_states(driver, [:playing, :playing, :playing], extra: 9)

  driver.request([Request { ..a_listens, attenuation: 40 }, second, show])
  expect_states(driver, [beaten_by(second), :playing, :playing], extra: 9)
  expect Link.unbroken() == [heard(show), heard(second, 9)]
}

test "a headset that's held as too loud doesn't bring its fallback back" {
  var driver = started(desk_list([Request { ..a_listens, attenuation: 80 }]))
  plug(edit driver, earphone_a, earbuds)
  too_loud = State.held(Hold { reason: :too_loud })
  expect_states(driver, [:playing, too_loud, :playing, :waiting, :waiting, :waiting])
  expect "{driver.states()[1]}"
    == "\"A listens\" is held: no path has the amplifiers to turn it down that far"
}

test "an essential request that doesn't fit still fails the call, and is pending" {
  var driver = started(desk_list([
    Request { ..a_talks, priority: none },
    Request { ..b_talks, priority: none },
  ]))

  plug(edit driver, earphone_a, office_headset)
  writes = Link.writes
  expect plug(edit driver, earphone_b, office_headset) fails Unmet { request, reason: :conflict }
    and request.name == "B talks"
  expect Link.writes == writes
  expect_states(driver, [:playing, :playing, :playing, :pending, :waiting, :waiting], extra: 9)

  unplug(edit driver, earphone_b)
  expect_states(driver, [:playing, :playing, :playing, :waiting, :waiting, :waiting], extra: 9)
}

test "a held request stays held after a refused list, and is pending once a plug has changed" {
  intercom = wish(desk_microphone, speaker, priority: 255)
  refused = [Request { ..intercom, priority: none }]
  var driver = started([intercom, show])
  expect driver.request(refused) fails Unmet { reason: :no_path, .. }
  expect_states(driver, [:held(Hold { reason: :no_path }), :playing])

  Link.plug(earphone_b, earbuds)
  expect driver.request(refused) fails Unmet { reason: :no_path, .. }
  expect_states(driver, [:pending, :playing])

  driver.handle_interrupt()
  expect_states(driver, [:held(Hold { reason: :no_path }), :playing])
}

test "a malformed request refuses the whole list, whatever its priority" {
  var driver = started(desk_list())
  (bad, expected): (Request, soundroute.Reason) = each(
    (wish(studio, caller, priority: 1), :wrong_ends),
    (wish(program, speaker, priority: 1, fallback_for: studio), :not_a_socket),
    (wish(program, studio, priority: 255), :duplicate),
  )

  expect driver.request(desk_list() + [bad]) fails Unmet { request, reason }
    and request == bad
    and reason == expected
  expect_states(driver, [:playing, :waiting, :waiting, :waiting, :playing, :playing])
}

test "essential requests may need one with a priority to complete a shared mix" {
  Link.plug(earphone_a, studio_headphones)
  essential = two_mixes() + [wish(caller, studio, 6)]
  var driver = Driver.open()
  expect driver.request(essential) fails Unmet { reason: :conflict, .. }
  driver.request(essential + [Request { ..show, priority: 1 }])
  expect_states(driver, List.filled(6, State.playing))
}

test "a list that only withdraws a route can be refused, unless a priority lets another go too" {
  Link.plug(earphone_a, studio_headphones)
  on_air = wish(caller, studio, 6)
  var driver = started(two_mixes() + [on_air, show])
  writes = Link.writes
  expect driver.request(two_mixes() + [on_air]) fails Unmet { reason: :conflict, .. }
  expect Link.writes == writes

  driver.request(two_mixes() + [Request { ..on_air, priority: 1 }])
  expect_states(driver, [:playing, :playing, :playing, :playing, beaten_by(two_mixes()[3])])
}
