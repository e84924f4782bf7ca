// Moves routes from one path to another, and listens after every write.

import random
import soundroute { ChipError, Driver, Request, Write }
import soundroute/protocol { Link }
import soundroute/simulator { Part, Simulator }
import soundroute/station { caller, earphone_a, microphone_a, program, speaker, studio }
import ../fixtures/builders { wish }
import ./support/calls { states_of }
import ./support/desks { Desk, Swaps, any_plug, pick }
import ./support/edits { Habits, edited }
import ./support/probes { Path, is_no_louder, paths_on, signal, sound_of }
import ./support/recorder { Fault, Recorder }

with Link = Recorder {}

// Opens a driver that plays these requests, and starts the history from there.
fn playing(requests: [Request]) -> Driver {
  var driver = Driver.open()
  driver.request(requests)
  Link.forget()
  driver
}

const show = wish(program, studio)
const on_air: List<Request> = [show, wish(caller, studio, 6)]

// These move the studio from the program to mixer 6, which has the program and the caller.
const onto_mixer: List<Write> = [
  :mute(studio, 8),
  :select(8, 6),
  :unmute(6, caller),
  :unmute(6, program),
  :unmute(studio, 8),
]

test "the show plays on while the caller's path gets ready, and is silent for five writes" {
  var driver = playing([show])
  ready: List<Write> = [:power_on(caller), :power_on(6), :attenuate(caller, 6)]
  expect driver.request(on_air) == ready + onto_mixer
  expect Link.volumes(program, studio) == [0, 0, 0, none, none, none, none, 0]
  expect Link.chip.signals(studio) == [signal(caller, 6), signal(program)]
}

test "withdrawing the caller doesn't break the show" {
  var driver = playing([show])
  driver.request(on_air)
  Link.forget()
  expect driver.request([show]) == [:mute(6, caller), :power_off(caller)]
  expect Link.volumes(program, studio) == [0, 0]
}

test "a plug that moves the show gets ready first too" {
  var driver = playing([show, wish(microphone_a, studio, 6, priority: 5)])
  Link.plug(earphone_a, station.office_headset)
  writes = driver.handle_interrupt()
  expect writes[..4]
    == [:power_on(microphone_a), :power_on(5), :power_on(6), :attenuate(microphone_a, 6)]
  expect Link.volumes(program, studio) == [0, 0, 0, 0, none, none, none, none, none, 0]
  expect Link.chip.signals(studio) == [signal(program), signal(microphone_a, 6)]
  expect states_of(driver) == [:playing, :playing]
}

// Node 0 reaches the output with or without a mixer, which node 1 needs.
fn five_nodes(mixer_range: u8 = 0) -> Recorder {
  chip = Simulator.new([
    Part { kind: :playback },
    Part { kind: :playback, range: 12 },
    Part { kind: :mixer, inputs: [0, 1], range: mixer_range },
    Part { kind: :selector, inputs: [0, 2] },
    Part { kind: :line_out, inputs: [3], range: 12 },
  ])

  Recorder { chip }
}

test "a route that moves comes back at its volume" with Link = five_nodes() {
  var driver = playing([wish(0, 4, 6)])
  writes = driver.request([wish(0, 4, 6), wish(1, 4, 10)])
  expect writes[..3] == [:power_on(1), :power_on(2), :attenuate(1, 4)]
  expect Link.volumes(0, 4) == [6, 6, 6, none, none, none, none, 6]
  expect Link.chip.signals(4) == [signal(0, 6), signal(1, 10)]
}

test "a change that ends a route mutes before it turns anything on" {
  var driver = playing([show, wish(caller, speaker)])
  expect driver.request(on_air) == [
    :mute(speaker, 10),
    :mute(studio, 8),
    :select(8, 6),
    :power_on(6),
    :attenuate(caller, 6),
    :unmute(6, caller),
    :unmute(6, program),
    :unmute(studio, 8),
    :power_off(10),
    :power_off(speaker),
  ]
}

test "the show plays on if the link fails while a change gets ready" {
  var driver = playing([show])
  Link.suffer(Fault(:lost_commands, after_writes: 1))
  expect driver.request(on_air) fails ChipError.no_answer
  expect Link.chip.signals(studio) == [signal(program)]

  Link.mend()
  driver.request(on_air)
  expect Link.volumes(program, studio) == [0, 0, 0, none, none, none, none, 0]
  expect Link.chip.signals(studio) == [signal(caller, 6), signal(program)]
}

// The program's amplifier goes from 4 to 3, and the mixer's from 0 to 1.
test "an amplifier that would make the show too loud on its old path goes up once it's back" {
  var driver = playing([wish(program, studio, 6)])
  ready: List<Write> = [:power_on(caller), :power_on(6), :attenuate(caller, 3), :attenuate(6, 1)]
  expect driver.request([wish(program, studio, 6), wish(caller, studio, 6)])
    == ready + onto_mixer + [Write.attenuate(program, 3)]
  expect Link.volumes(program, studio) == [6, 6, 6, 6, none, none, none, none, 7, 6]
}

test "an amplifier on the old path goes up first if the route is to end at least that loud"
    with Link = five_nodes(mixer_range: 12) {
  var driver = playing([wish(0, 4, 6)])
  driver.request([wish(0, 4), wish(1, 4)])
  expect Link.volumes(0, 4) == [6, 6, 0, none, none, none, none, 0]
}

// The kinds of write, in the order of a change that doesn't get ready first.
type Step = mute | select | power_on | attenuate | unmute | power_off

fn step_of(command: u16) -> Step {
  match command >> 12 {
    8 => :mute
    9 => :unmute
    10 => :select
    11 => if command & 1 == 1 { :power_on } else { :power_off }
    else => :attenuate
  }
}

fn is_in_order(steps: [Step], order: [Step]) -> Bool {
  steps.all(step => order.has(step))
    and steps.map(step => order.find(step) else panic("it's in the order")).is_sorted()
}

fn joins_ends(chip: Simulator, path: Path) -> Bool {
  chip.signals(path[path.size - 1]).any(each => each.source == path[0])
}

// Checks a finished change against the rules for moves, and returns whether it had to get ready.
fn Recorder.expect_right_order(self) -> Bool {
  ends = [sound_of(@start), @sound()]
  expect @sounds().all(sound => is_no_louder(sound, ends))

  // No write is sent twice, and no amplifier is set twice.
  settings = @writes.map(each => if step_of(each) is :attenuate { each & ~63 } else { each })
  expect Set.of(settings).size == settings.size

  (old_paths, new_paths) = (paths_on(@start), paths_on(@chip))
  left = old_paths.filter(path => not new_paths.has(path))
  steps = @writes.map(step_of)
  if left.is_empty() or not left.all(path => joins_ends(@chip, path)) {
    expect is_in_order(steps, Step.all)
    return false
  }

  first_mute = steps.find(:mute) else panic("a route that moves is muted")
  back = 1 + (steps.find_last_where(step => step is :unmute) else panic("it's unmuted again"))
  expect is_in_order(steps[..first_mute], [:power_on, :attenuate])
  expect is_in_order(steps[first_mute..back], [:mute, :select, :unmute])
  expect is_in_order(steps[back..], [:attenuate, :power_off])
  for at, chip in @history {
    paths = paths_on(chip)
    expect old_paths.all(path => paths.has(path) or (left.has(path) and at >= first_mute))
    expect at < back - 1 or paths == new_paths
  }

  // An amplifier is only left for later if it would have made something too loud.
  for command in @writes[back..].filter(each => step_of(each) is :attenuate) {
    var early = copy if first_mute == 0 { @start } else { @history[first_mute - 1] }
    _ = early.run(command)
    expect not is_no_louder(sound_of(early), ends)
  }

  true
}

// Most new requests are for an output that's in use, since those are the ones that move routes.
const habits = Habits {
  max_repicks: 7,
  edits: [:request, :request, :request, :request_for_another],
  attenuations: List.filled_by(19, attenuation => u8(attenuation)),
  priorities: [none, 1, 2],
}

// Runs a shift in which some calls are cut short, and returns how many changes had to get ready.
fn run_shift(seed: u64) -> Int {
  var rng = random.new(seed), prepared = 0, swaps = Swaps {}
  desk = if rng.below(3) == 0 { Desk.random(edit rng) } else { Desk.without_sockets(edit rng) }
  Link.start_over(desk.parts)
  var driver = Driver.open(desk.options)
  for _ in 0..30 {
    is_plugging = rng.below(4) == 0 and not desk.sockets().is_empty()
    if is_plugging {
      Link.plug(pick(edit rng, desk.sockets()), pick(edit rng, any_plug))
    }

    wanted = if rng.below(10) == 0 { [] } else { edited(edit rng, desk, driver.standing, habits) }

    var is_finished = true
    Link.forget()
    Link.suffer(
      if rng.below(5) == 0 { Fault(:lost_commands, after_writes: 1 + rng.below(8)) } else { none }
    )
    _ = (if is_plugging { driver.handle_interrupt() } else { driver.request(wanted) }) catch e {
      is_finished = e is not ChipError(_)
    }

    // The change goes as if an earphone that's too loud had already been silent.
    for socket in desk.sockets() { swaps.note(socket, driver.plug(socket)) }
    swaps.listen(Link.start)
    while not swaps.too_loud.is_empty() and not Link.history.is_empty() {
      Link.forget_first()
      swaps.listen(Link.start)
    }

    if is_finished and Link.expect_right_order() { prepared += 1 }
  }

  prepared
}

test "through any shift, a change gets ready first just if it moves a route and ends none" (
  seed: u64,
) {
  set_time_limit(120s)
  _ = run_shift(seed)
}

test "the shifts move plenty of routes" {
  set_time_limit(120s)
  var prepared = 0
  for seed in 0..50 { prepared += run_shift(u64(seed)) }
  expect prepared >= 80
}
