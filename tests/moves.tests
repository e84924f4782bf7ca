// Moves routes from one path to another, and listens after every write.

import soundroute { ChipError, Driver, Request, Write }
import soundroute/protocol { Link, Node }
import soundroute/simulator { Part, Signal, Simulator }
import soundroute/station { caller, earphone_a, microphone_a, program, speaker, studio }

// Keeps the chip as it was after each write.
shared type Recorder {
  chip: Simulator = station.chip(),
  history: List<Simulator> = [],

  // The link loses every command once the history is this long.
  fails_after: Size? = none,
}

Recorder is Link {
  fn exchange(edit self, command: u16) -> Link.exchange {
    if @fails_after == @history.size { return :lost }
    answer = @chip.run(command) else return :refused
    if command >= 0x8000 { @history.push(@chip) }
    :answer(answer)
  }
}

// A route's attenuation after each write, which is none while it's silent.
fn Recorder.volumes(self, source: Node, output: Node) -> List<Int?> {
  @history.map(chip => chip.signals(output).first_where(each => each.source == source)?.attenuation)
}

fn Recorder.forget(edit self) { @history.clear() }

with Link = Recorder {}

fn wish(source: Node, output: Node, attenuation: u8 = 0) -> Request {
  Request { name: "{source} to {output}", source, output, attenuation }
}

fn signal(source: Node, attenuation: Int = 0) -> Signal { Signal { source, attenuation } }

// Opens a driver that plays these requests, and starts the history from there.
fn playing(requests: [Request]) -> Driver {
  var driver = Driver.open()
  driver.request(requests)
  Link.forget()
  driver
}

const show = wish(program, studio)
const on_air: List<Request> = [show, wish(caller, studio, 6)]

// These move the studio from the program to mixer 6, which has the program and the caller.
const onto_mixer: List<Write> = [
  :mute(studio, 8),
  :select(8, 6),
  :unmute(6, caller),
  :unmute(6, program),
  :unmute(studio, 8),
]

test "the show plays on while the caller's path gets ready, and is silent for five writes" {
  var driver = playing([show])
  ready: List<Write> = [:power_on(caller), :power_on(6), :attenuate(caller, 6)]
  expect driver.request(on_air) == ready + onto_mixer
  expect Link.volumes(program, studio) == [0, 0, 0, none, none, none, none, 0]
  expect Link.chip.signals(studio) == [signal(caller, 6), signal(program)]
}

test "withdrawing the caller doesn't break the show" {
  var driver = playing([show])
  driver.request(on_air)
  Link.forget()
  expect driver.request([show]) == [:mute(6, caller), :power_off(caller)]
  expect Link.volumes(program, studio) == [0, 0]
}

test "a plug that moves the show gets ready first too" {
  var driver = playing([show, Request { ..wish(microphone_a, studio, 6), priority: 5 }])
  Link.chip.plug(earphone_a, station.office_headset)
  writes = driver.handle_interrupt()
  expect writes[..4]
    == [:power_on(microphone_a), :power_on(5), :power_on(6), :attenuate(microphone_a, 6)]
  expect Link.volumes(program, studio) == [0, 0, 0, 0, none, none, none, none, none, 0]
  expect Link.chip.signals(studio) == [signal(program), signal(microphone_a, 6)]
  expect driver.states().map(status => status.state) == [:playing, :playing]
}

// Node 0 reaches the output with or without a mixer, which node 1 needs.
fn five_nodes(mixer_range: u8 = 0) -> Recorder {
  chip = Simulator.new([
    Part { kind: :playback },
    Part { kind: :playback, range: 12 },
    Part { kind: :mixer, inputs: [0, 1], range: mixer_range },
    Part { kind: :selector, inputs: [0, 2] },
    Part { kind: :line_out, inputs: [3], range: 12 },
  ])

  Recorder { chip }
}

test "a route that moves comes back at its volume" with Link = five_nodes() {
  var driver = playing([wish(0, 4, 6)])
  writes = driver.request([wish(0, 4, 6), wish(1, 4, 10)])
  expect writes[..3] == [:power_on(1), :power_on(2), :attenuate(1, 4)]
  expect Link.volumes(0, 4) == [6, 6, 6, none, none, none, none, 6]
  expect Link.chip.signals(4) == [signal(0, 6), signal(1, 10)]
}

test "a change that ends a route mutes before it turns anything on" {
  var driver = playing([show, wish(caller, speaker)])
  expect driver.request(on_air) == [
    :mute(speaker, 10),
    :mute(studio, 8),
    :select(8, 6),
    :power_on(6),
    :attenuate(caller, 6),
    :unmute(6, caller),
    :unmute(6, program),
    :unmute(studio, 8),
    :power_off(10),
    :power_off(speaker),
  ]
}

test "the show plays on if the link fails while a change gets ready" {
  var driver = playing([show])
  Link.fails_after = 1
  expect driver.request(on_air) fails ChipError.no_answer
  expect Link.chip.signals(studio) == [signal(program)]

  Link.fails_after = none
  driver.request(on_air)
  expect Link.volumes(program, studio) == [0, 0, 0, none, none, none, none, 0]
  expect Link.chip.signals(studio) == [signal(caller, 6), signal(program)]
}

// The program's amplifier goes from 4 to 3, and the mixer's from 0 to 1.
test "an amplifier that would make the show too loud on its old path goes up once it's back" {
  var driver = playing([wish(program, studio, 6)])
  ready: List<Write> = [:power_on(caller), :power_on(6), :attenuate(caller, 3), :attenuate(6, 1)]
  expect driver.request([wish(program, studio, 6), wish(caller, studio, 6)])
    == ready + onto_mixer + [Write.attenuate(program, 3)]
  expect Link.volumes(program, studio) == [6, 6, 6, 6, none, none, none, none, 7, 6]
}

test "an amplifier on the old path goes up first if the route is to end at least that loud"
    with Link = five_nodes(mixer_range: 12) {
  var driver = playing([wish(0, 4, 6)])
  driver.request([wish(0, 4), wish(1, 4)])
  expect Link.volumes(0, 4) == [6, 6, 0, none, none, none, none, 0]
}
