// Changes plugs and requests where routes compete for a few buses, and listens to the other routes
// after every write. Whether a route had to move is decided by trying every choice of buses.

import random
import soundroute { Driver, Request, Unmet }
import soundroute/protocol { Link, Node }
import soundroute/simulator { Part, Simulator }
import soundroute/station { earbuds, office_headset, studio_headphones }
import ./support/desks { pick }
import ./support/probes { paths_on }
import ./support/recorder { Recorder }

with Link = Recorder {}

// Seat n hears source n through one of its buses, a selector of its own, and its earphone. A desk
// has as many buses as seats, and most of these tests use a small one.
const seats = 6

fn selector_of(seat: Int, size: Size = seats) -> Node { 2 * size + seat }
fn earphone_of(seat: Int, size: Size = seats) -> Node { 3 * size + seat }

// For each seat, the buses that it may use. A seat that has no headset has none.
type Choices = List<List<Node>>

fn chip_for(choices: Choices) -> List<Part> {
  size = choices.size
  sources = List<Node>.filled_by(size, seat => seat)
  List.filled(size, Part { kind: :playback, range: 12 })
    + List.filled(size, Part { kind: :selector, inputs: sources, range: 12 })
    + choices.map(inputs => Part { kind: :selector, inputs })
    + sources.map(seat => Part { kind: :earphone, inputs: [selector_of(seat, size)], range: 12 })
}

// Whether each seat that has a choice can get a bus to itself.
fn can_fit(choices: [List<Node>], taken: [Node] = []) -> Bool {
  first = choices.first() else return true
  if first.is_empty() { return can_fit(choices[1..], taken) }
  first.any(bus => not taken.has(bus) and can_fit(choices[1..], taken + [bus]))
}

// None of the silenced seats could have stayed on its bus, given the choices that the others had.
fn had_to_move(silenced: [Int], before: Choices, choices: Choices) -> Bool {
  silenced.all(seat => {
    var staying = copy choices
    staying[seat] = before[seat]
    not can_fit(staying)
  })
}

fn is_playing(chip: Simulator, seat: Int) -> Bool {
  earphone = earphone_of(seat, chip.parts.size / 4)
  chip.signals(earphone).any(signal => signal.source == seat and signal.is_powered)
}

// Whether the seat has been silent at any time since the record began.
fn was_silent(seat: Int) -> Bool {
  not is_playing(Link.start, seat) or Link.history.any(chip => not is_playing(chip, seat))
}

// The bus that each playing seat is on, as its only choice.
fn buses_in_use(chip: Simulator) -> Choices {
  var in_use = List.filled(chip.parts.size / 4, List<Node>())
  for path in paths_on(chip) {
    if is_playing(chip, path[0]) { in_use[path[0]] = [path[1]] }
  }

  in_use
}

fn random_wiring(edit rng: random.Rng) -> Choices {
  var wired = Choices()
  for _ in 0..seats {
    var inputs = List<Node>()
    for _ in 0..=rng.below(3) { inputs.push_unique(seats + rng.below(seats)) }
    wired.push(inputs)
  }

  wired
}

fn request_for(seat: Int, attenuation: u8 = 0) -> Request {
  Request { name: "seat {seat}", source: seat, output: earphone_of(seat), attenuation }
}

test "a plug silences another route only if that route has to move" (seed: u64) {
  set_time_limit(120s)
  var rng = random.new(seed)
  wired = random_wiring(edit rng)
  requests = List.filled_by(seats, seat => request_for(seat))
  Link.start_over(chip_for(wired))
  var driver = Driver.open()
  driver.request(requests)
  for _ in 0..40 {
    seat = rng.below(seats)
    before = buses_in_use(Link.chip)
    is_plugged = rng.below(3) > 0
    if is_plugged {
      Link.plug(earphone_of(seat), pick(edit rng, [earbuds, office_headset, studio_headphones]))
    } else {
      Link.unplug(earphone_of(seat))
    }

    Link.forget()
    var is_met = true
    _ = driver.handle_interrupt() catch Unmet(unmet) {
      expect unmet.request == requests[seat] and unmet.reason == :conflict
      is_met = false
    }

    others = List
      .filled_by(seats, other => other)
      .filter(other => other != seat and not before[other].is_empty())
    silenced = others.filter(other => was_silent(other))
    var choices = copy before
    choices[seat] = if is_plugged { wired[seat] } else { [] }
    if not is_met {
      for other in others { choices[other] = wired[other] }
      expect silenced.is_empty() and not can_fit(choices)
      Link.unplug(earphone_of(seat))
      continue
    }

    expect is_playing(Link.chip, seat) == is_plugged
    for other in silenced { choices[other] = wired[other] }
    expect had_to_move(silenced, before, choices)
  }
}

test "several changes at once silence a route only if that route has to move" (seed: u64) {
  set_time_limit(120s)
  var rng = random.new(seed)
  wired = random_wiring(edit rng)
  Link.start_over(chip_for(wired))
  for seat in 0..seats { Link.plug(earphone_of(seat), studio_headphones) }
  var driver = Driver.open()
  for _ in 0..20 {
    // Any of the seats are wanted, in any order, and each at its last volume or another.
    var wanted = List.filled_by(seats, seat => seat)
    rng.shuffle(edit wanted)
    wanted.truncate(rng.below(seats + 1))
    requests = wanted.map(seat => request_for(seat, u8(rng.below(2))))

    before = buses_in_use(Link.chip)
    Link.forget()
    _ = driver.request(requests) catch Unmet(_) {
      expect not can_fit(wanted.map(seat => wired[seat]))
      continue
    }

    expect wanted.all(seat => is_playing(Link.chip, seat))
    silenced = wanted.filter(seat => not before[seat].is_empty() and was_silent(seat))
    var choices = List.filled(seats, List<Node>())
    for seat in wanted {
      choices[seat] = if was_silent(seat) { wired[seat] } else { before[seat] }
    }

    expect had_to_move(silenced, before, choices)
  }
}

// The search may give up on some large desks, so these are fixed ones, and not drawn afresh.
test "the largest desks fill up one headset at a time, and nobody is silenced needlessly" {
  set_time_limit(120s)
  size = 16
  var rng = random.new(u64(each(0..30))), own_buses = List<Node>.filled_by(size, bus => size + bus)

  // Each seat has a bus of its own, so they all fit, and up to three of the others.
  rng.shuffle(edit own_buses)
  var wired = Choices(), requests = List<Request>()
  for seat, bus in own_buses {
    var inputs: List<Node> = [bus]
    for _ in 0..3 { inputs.push_unique(pick(edit rng, own_buses)) }
    wired.push(inputs)
    requests.push(Request { name: "seat {seat}", source: seat, output: earphone_of(seat, size) })
  }

  Link.start_over(chip_for(wired))
  var driver = Driver.open()
  driver.request(requests)
  for seat in 0..size {
    before = buses_in_use(Link.chip)
    Link.plug(earphone_of(seat, size), studio_headphones)
    Link.forget()
    driver.handle_interrupt()
    expect is_playing(Link.chip, seat)

    silenced = List.filled_by(seat, other => other).filter(other => was_silent(other))
    var choices = copy before
    for other in silenced + [seat] { choices[other] = wired[other] }
    expect had_to_move(silenced, before, choices)
  }
}
