// Times the driver on chips of the largest size, with the simulator's own work included.

import random
import soundroute { Driver, Hold, Request, Unmet }
import soundroute/protocol { Link }
import soundroute/simulator { Part, Simulator }
import ../fixtures/builders { crossbar, nodes, wish }
import ../fixtures/tangles { random_setup, tangled_chip }

data Case { parts: List<Part>, requests: List<Request>, playing: List<Request> = [] }

// Each of 21 outputs has a mixer of its own, and wants all 21 sources.
fn full_mesh() -> Case {
  parts = List.filled(21, Part { kind: :playback, range: 63 })
    + List.filled(21, Part { kind: :mixer, inputs: nodes(0, 21), range: 63 })
    + nodes(21, 21).map(mixer => Part { kind: :line_out, inputs: [mixer], range: 63 })
  requests = nodes(0, 21)
    .flat_map(source => nodes(42, 21).map(output => wish(source, output, u8(source + output))))
  Case { parts, requests }
}

// The last route is to be so quiet that the others from its source would have to be too.
fn mesh_with_odd_volume() -> Case {
  var case = full_mesh()
  case.playing = copy case.requests
  case.requests[440].attenuation = 189
  case
}

// Sixteen routes need a bus each.
fn sixteen_seats(buses: Size) -> Case {
  Case {
    parts: crossbar(16, buses, range: 20),
    requests: nodes(0, 16).map(source => wish(source, 32 + buses + source, 30)),
  }
}

// Sixteen people each hear the other fifteen, and any mixer will do. They're listed source by
// source.
fn conference() -> Case {
  parts = List.filled(16, Part { kind: :playback })
    + List.filled(16, Part { kind: :mixer, inputs: nodes(0, 16) })
    + List.filled(16, Part { kind: :selector, inputs: nodes(16, 16) })
    + nodes(32, 16).map(input => Part { kind: :line_out, inputs: [input] })
  requests = nodes(0, 16).flat_map(
    source => nodes(48, 16)
      .filter(output => output != 48 + source)
      .map(output => wish(source, output))
  )

  Case { parts, requests }
}

fn tangle(seed: u64) -> Case {
  var rng = random.new(seed)
  parts = tangled_chip(edit rng)
  Case { requests: random_setup(edit rng, parts), parts }
}

// The same tangle, with another setup playing first.
fn tangle_in_use(seed: u64) -> Case {
  var rng = random.new(~seed)
  case = tangle(seed)
  Case { ..case, playing: random_setup(edit rng, case.parts) }
}

// Gives each request one of five priorities.
fn with_priorities(seed: u64, case: Case) -> Case {
  var rng = random.new(seed)
  Case {
    ..case,
    requests: case.requests.map(each => Request { ..each, priority: 1 + rng.below(5) }),
  }
}

// About the longest list there can be. Every output has to have the same mix, so if some volumes
// are odd, most requests are held.
fn one_mixer(odd_volumes: Size) -> Case {
  parts = List.filled(31, Part { kind: :playback, range: 63 })
    + [Part { kind: :mixer, inputs: nodes(0, 31) }]
    + List.filled(32, Part { kind: :line_out, inputs: [31], range: 63 })
  playing = nodes(0, 31).flat_map(source => nodes(32, 32).map(output => wish(source, output, 9)))
  var rng = random.new(1), requests = copy playing
  for _ in 0..odd_volumes {
    requests[rng.below(requests.size)].attenuation = u8(rng.below(9))
  }

  Case { parts, requests, playing }
}

// A last source needs the larger of two mixers, so every route moves. They also get louder, which
// turns up every amplifier on the old paths.
fn mass_move() -> Case {
  parts = List.filled(30, Part { kind: :playback, range: 63 })
    + [29, 30].map(count => Part { kind: :mixer, inputs: nodes(0, count), range: 63 })
    + [Part { kind: :selector, inputs: [30, 31], range: 63 }]
    + List.filled(31, Part { kind: :line_out, inputs: [32], range: 63 })
  Case { parts, requests: to_every_output(30, 20), playing: to_every_output(29, 60) }
}

fn to_every_output(sources: Size, attenuation: u8) -> List<Request> {
  nodes(0, sources)
    .flat_map(source => nodes(33, 31).map(output => wish(source, output, attenuation)))
}

// Returns how the request ended, and how long it took.
fn run(case: Case) -> (Text, Duration) {
  with Link = Simulator.new(case.parts) {
    var driver = Driver.open()

    // If these are refused, the case starts from silence.
    _ = driver.request(case.playing) catch Unmet(_) {}
    start = Clock.monotonic()
    writes = driver.request(case.requests) catch Unmet(unmet) {
      return (copy unmet.reason.name, Clock.monotonic() - start)
    }

    time = Clock.monotonic() - start
    states = driver.states().map(status => status.state)
    held = states.count(state => state is :held(_))
    gave_up = states.count(state => state is :held(Hold { reason: :gave_up, .. }))
    if held == 0 { return ("{writes.size} writes", time) }
    (if gave_up == held { "gave_up" } else { "{held} held ({gave_up} given up)" }, time)
  }
}

fn report(title: Str, case: Case) {
  (outcome, time) = run(case)
  Console.print("{title}: {outcome} in {time.micros()} us")
}

fn report_all(title: Str, cases: [Case]) {
  runs = cases.map(run)
  times = runs.map(((_, time)) => time.micros()).sorted()
  met = runs.count(((outcome, _)) => outcome.ends_with("writes"))
  gave_up = runs.count(((outcome, _)) => outcome == "gave_up")
  refused = runs.size - met - gave_up
  Console.print("{runs.size} {title}: {met} met, {gave_up} given up, {refused} wrongly refused")
  Console.print("  median {times[times.size / 2]} us, slowest {times[times.size - 1]} us")
}

fn main() {
  report("441 routes through 21 mixers", full_mesh())
  report("16 routes through 16 buses", sixteen_seats(16))
  report("16 routes through 15 buses", sixteen_seats(15))
  report("a conference of 16", conference())
  report("899 routes moved to another mixer", mass_move())
  report("441 routes through 21 mixers, 1 changed", mesh_with_odd_volume())
  for odd in [10, 500] {
    report("992 routes through a mixer, {odd} changed", one_mixer(odd))
  }

  report_all("tangles", List.filled_by(1000, seed => tangle(u64(seed))))
  report_all("changes of setup", List.filled_by(1000, seed => tangle_in_use(u64(seed))))

  report("441 priorities through 21 mixers", with_priorities(0, full_mesh()))
  report("16 priorities through 15 buses", with_priorities(0, sixteen_seats(15)))
  for odd in [0, 10, 500] {
    report("992 priorities through a mixer, {odd} changed", with_priorities(0, one_mixer(odd)))
  }

  report_all(
    "tangles with priorities",
    List.filled_by(1000, seed => with_priorities(u64(seed), tangle(u64(seed)))),
  )
}
