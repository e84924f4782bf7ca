// Gives requests priorities on large chips, where the steps may not be enough for all of them.

import soundroute { Driver, Hold, Options, Priority, Request, State }
import soundroute/protocol { Link }
import soundroute/simulator { Part, Simulator }
import ../fixtures/builders { crossbar, nodes, wish }
import ./support/calls { states_of }
import ./support/probes { signal }

// Twenty outputs have a mixer each, and the last has a selector of sources 0 and 1.
fn mesh() -> Simulator {
  Simulator.new(
    List.filled(20, Part { kind: :playback })
      + List.filled(20, Part { kind: :mixer, inputs: nodes(0, 20) })
      + [Part { kind: :selector, inputs: [0, 1] }]
      + nodes(20, 21).map(input => Part { kind: :line_out, inputs: [input] })
  )
}

test "of 402 requests, 401 play, and the other's rival is named" with Link = mesh() {
  set_time_limit(120s)
  mixed = nodes(0, 20)
    .flat_map(source => nodes(41, 20).map(output => wish(source, output, priority: 2 + source)))
  var driver = Driver.open()
  driver.request([wish(0, 61, priority: 1)] + mixed + [wish(1, 61, priority: 10)])
  expected = [State.held(Hold { reason: :conflict, rival: wish(1, 61, priority: 10) })]
    + List.filled(401, State.playing)
  expect states_of(driver) == expected
  expect Link.signals(61) == [signal(1)]
  for output in nodes(41, 20) {
    expect Link.signals(output) == nodes(0, 20).map(source => signal(source))
  }

  expect driver.handle_interrupt().is_empty() and states_of(driver) == expected
}

// Fifteen seats share ten buses, and have outputs 40 to 54. Source 55 is wired straight to the last
// eight outputs.
fn crossbar_with_easy_outputs() -> Simulator {
  Simulator.new(
    crossbar(15, 10)
      + [Part { kind: :playback }]
      + List.filled(8, Part { kind: :line_out, inputs: [55] })
  )
}

const gave_up = State.held(Hold { reason: :gave_up })

// Showing that an eleventh seat doesn't fit on ten buses takes millions of steps.
test "hard requests are given up, and leave steps for the easy ones behind them"
    with Link = crossbar_with_easy_outputs() {
  set_time_limit(120s)
  (first_ten, max_steps): (Priority?, Size) = (each(some(9), none), each(500, 5000))
  seats =
    nodes(0, 15).map(seat => wish(seat, 40 + seat, priority: if seat < 10 { first_ten } else { 8 }))
  var driver = Driver.open(Options { max_steps })
  driver.request(nodes(56, 8).map(output => wish(55, output, priority: 1)) + seats)
  expected = List.filled(18, State.playing) + List.filled(5, gave_up)
  expect states_of(driver) == expected
  expect driver.handle_interrupt().is_empty() and states_of(driver) == expected
}

test "routes that were added over many calls play on, though one call couldn't place them all"
    with Link = crossbar_with_easy_outputs() {
  var driver = Driver.open(Options { max_steps: 12 })
  var requests = List<Request>()
  for seat in 0..10 {
    requests.push(wish(seat, 40 + seat, priority: 1))
    driver.request(requests)
  }

  expect states_of(driver) == List.filled(10, State.playing)

  // This one would win a bus if there were steps to find that out.
  expect driver.request(requests + [wish(10, 50, priority: 2), wish(11, 51, priority: 2)])
    .is_empty()
  expect states_of(driver) == List.filled(10, State.playing) + [gave_up, gave_up]
}

test "whatever the budget, a new request doesn't take a playing one's bus while another is free"
    with Link = Simulator.new(crossbar(5, 5)) {
  set_time_limit(120s)
  priority: Priority? = each(some(9), none)
  var driver = Driver.open(Options { max_steps: each(8..40) })
  var requests = List<Request>()
  for seat in 0..4 {
    requests.push(wish(seat, 15 + seat, priority: 1))
    driver.request(requests)
  }

  writes = driver.request(requests + [wish(4, 19, priority: priority)])
  expect not writes.any(write => write is :mute(_, _))
  expect states_of(driver)[..4] == List.filled(4, State.playing)
}

test "a conflict has no rival if the steps run out before that's known" with Link = mesh() {
  mixed = nodes(0, 20).map(source => wish(source, 41, priority: 3))
  var driver = Driver.open(Options { max_steps: 120 })
  driver.request(mixed + [wish(1, 61, priority: 2), wish(0, 61, priority: 1)])
  expect states_of(driver)
    == List.filled(21, State.playing) + [State.held(Hold { reason: :conflict, rival: none })]
  expect "{driver.states()[21]}" == "\"0 to 61\" is held: it doesn't fit beside the other routes"
}

test "new requests silence just the routes that they displace, though those use up their steps"
    with Link = Simulator.new(crossbar(15, 10)) {
  set_time_limit(120s)
  (priority, arrivals): (Priority?, Size) = (each(some(20), none), each(1, 5))
  seats = nodes(0, 10).map(seat => wish(seat, 40 + seat, priority: 10 - seat))
  var driver = Driver.open(Options { max_steps: 10_000 })
  driver.request(seats.reversed())

  writes = driver.request(
    seats + nodes(10, arrivals).map(seat => wish(seat, 40 + seat, priority: priority))
  )
  staying = 10 - arrivals
  expect states_of(driver)
    == List.filled(staying, State.playing)
      + List.filled(arrivals, gave_up)
      + List.filled(arrivals, State.playing)
  expect writes.all(write => write is not :mute(output, _) or output >= 40 + staying)
}
