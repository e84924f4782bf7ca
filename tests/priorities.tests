// Gives requests priorities on the sample chip, and listens after every command.

import soundroute { ChipError, Driver, Hold, Priority, Request, SeparationError, State, Unmet }
import soundroute/protocol { Link, Node }
import soundroute/station {
  caller, desk_microphone, earbuds, earphone_a, earphone_b, microphone_a, microphone_b,
  office_headset, program, speaker, studio, studio_headphones, to_caller,
}
import ./listener { Heard, Listener }

with Link = Listener {}

fn wish(name: Str, source: Node, output: Node, attenuation: u8, priority: Priority?) -> Request {
  Request { name, source, output, attenuation, priority }
}

const show = wish("the show", program, studio, 6, none)
const a_listens = wish("A listens", caller, earphone_a, 6, 5)
const a_talks = wish("A talks", microphone_a, to_caller, 0, 5)
const b_talks = wish("B talks", microphone_b, to_caller, 0, 3)

const desk_listens = Request {
  ..wish("the desk listens", caller, speaker, 18, 1),
  fallback_for: earphone_a,
}

const desk_talks = Request {
  ..wish("the desk talks", desk_microphone, to_caller, 0, 1),
  fallback_for: microphone_a,
}

// The desk list, with these in place of the requests that have their names.
fn desk_list(changed: [Request] = []) -> List<Request> {
  [show, a_listens, a_talks, b_talks, desk_listens, desk_talks].map(
    request => changed.first_where(other => other.name == request.name) else request
  )
}

fn heard(request: Request, extra: Int = 0) -> Heard {
  (request.source, request.output, request.attenuation + extra)
}

// The requests have these states. Just the playing ones are heard, those into earphone A with
// `extra` dB more, and only their nodes have power.
fn expect_states(driver: Driver, states: [State], extra: Int = 0) {
  expect driver.states().map(status => status.request) == driver.standing
  expect driver.states().map(status => status.state) == states

  playing = driver.states().filter(status => status.state is :playing).map(status => status.request)
  sound =
    playing.map(request => heard(request, if request.output == earphone_a { extra } else { 0 }))
  expect Link.sound().sorted() == sound.sorted()
  expect Link.powers_only_what_plays()
}

fn plug(edit driver: Driver, socket: Node, headset: protocol.Resistance) {
  Link.chip.plug(socket, headset)
  driver.handle_interrupt()
}

fn unplug(edit driver: Driver, socket: Node) {
  Link.chip.unplug(socket)
  driver.handle_interrupt()
}

fn started(requests: [Request]) -> Driver {
  var driver = Driver.open()
  driver.request(requests)
  Link.listen()
  driver
}

test "a headset that's held as too loud doesn't bring its fallback back" {
  var driver = started(desk_list([Request { ..a_listens, attenuation: 80 }]))
  plug(edit driver, earphone_a, earbuds)
  too_loud = State.held(Hold { reason: :too_loud })
  expect_states(driver, [:playing, too_loud, :playing, :waiting, :waiting, :waiting])
  expect "{driver.states()[1]}"
    == "\"A listens\" is held: no path has the amplifiers to turn it down that far"
}

test "an essential request that doesn't fit still fails the call, and is pending" {
  var driver = started(desk_list([
    Request { ..a_talks, priority: none },
    Request { ..b_talks, priority: none },
  ]))

  plug(edit driver, earphone_a, office_headset)
  writes = Link.writes
  expect plug(edit driver, earphone_b, office_headset) fails Unmet { request, reason: :conflict }
    and request.name == "B talks"
  expect Link.writes == writes
  expect_states(driver, [:playing, :playing, :playing, :pending, :waiting, :waiting], extra: 9)

  unplug(edit driver, earphone_b)
  expect_states(driver, [:playing, :playing, :playing, :waiting, :waiting, :waiting], extra: 9)
}

test "a held request stays held after a refused list, and is pending once a plug has changed" {
  intercom = wish("intercom", desk_microphone, speaker, 0, 255)
  refused = [Request { ..intercom, priority: none }]
  var driver = started([intercom, show])
  expect driver.request(refused) fails Unmet { reason: :no_path, .. }
  expect_states(driver, [:held(Hold { reason: :no_path }), :playing])

  Link.chip.plug(earphone_b, earbuds)
  expect driver.request(refused) fails Unmet { reason: :no_path, .. }
  expect_states(driver, [:pending, :playing])

  driver.handle_interrupt()
  expect_states(driver, [:held(Hold { reason: :no_path }), :playing])
}

test "a malformed request refuses the whole list, whatever its priority" {
  var driver = started(desk_list())
  (bad, expected): (Request, soundroute.Reason) = each(
    (wish("bad", studio, caller, 0, 1), :wrong_ends),
    (Request { ..wish("bad", program, speaker, 0, 1), fallback_for: studio }, :not_a_socket),
    (wish("bad", program, studio, 0, 255), :duplicate),
  )

  expect driver.request(desk_list() + [bad]) fails Unmet { request, reason }
    and request == bad
    and reason == expected
  expect_states(driver, [:playing, :waiting, :waiting, :waiting, :playing, :playing])
}

test "essential requests may need one with a priority to complete a shared mix" {
  Link.chip.plug(earphone_a, studio_headphones)
  mixes = [speaker, earphone_a].flat_map(output => [
    wish("caller", caller, output, 6, none),
    wish("program", program, output, 6, none),
  ])

  essential = mixes + [wish("on air", caller, studio, 6, none)]
  var driver = Driver.open()
  expect driver.request(essential) fails Unmet { reason: :conflict, .. }
  driver.request(essential + [Request { ..show, priority: 1 }])
  expect_states(driver, List.filled(6, State.playing))
}
