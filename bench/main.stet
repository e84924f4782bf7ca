// Times the driver on chips of the largest size, with the simulator's own work included.

import random
import soundroute { Driver, Request, Unmet }
import soundroute/protocol { Link, Node }
import soundroute/simulator { Part, Simulator }
import ./tangles { random_setup, request, tangled_chip }

data Case { parts: List<Part>, requests: List<Request>, playing: List<Request> = [] }

fn nodes(from: Int, count: Size) -> List<Node> { List.filled_by(count, i => from + i) }

// Each of 21 outputs has a mixer of its own, and wants all 21 sources.
fn full_mesh() -> Case {
  parts = List.filled(21, Part { kind: :playback, range: 63 })
    + List.filled(21, Part { kind: :mixer, inputs: nodes(0, 21), range: 63 })
    + nodes(21, 21).map(mixer => Part { kind: :line_out, inputs: [mixer], range: 63 })
  requests = nodes(0, 21)
    .flat_map(source => nodes(42, 21).map(output => request(source, output, source + output)))
  Case { parts, requests }
}

// Sixteen routes need a bus each, and any bus will do.
fn crossbar(buses: Size) -> Case {
  parts = List.filled(16, Part { kind: :playback, range: 20 })
    + List.filled(buses, Part { kind: :selector, inputs: nodes(0, 16), range: 20 })
    + List.filled(16, Part { kind: :selector, inputs: nodes(16, buses) })
    + nodes(16 + buses, 16).map(input => Part { kind: :line_out, inputs: [input], range: 20 })
  Case { parts, requests: nodes(0, 16).map(source => request(source, 32 + buses + source, 30)) }
}

fn tangle(seed: u64) -> Case {
  var rng = random.new(seed)
  parts = tangled_chip(edit rng)
  Case { requests: random_setup(edit rng, parts), parts }
}

// The same tangle, with another setup playing first.
fn tangle_in_use(seed: u64) -> Case {
  var rng = random.new(~seed)
  case = tangle(seed)
  Case { ..case, playing: random_setup(edit rng, case.parts) }
}

// Returns how the request ended, and how long it took.
fn run(case: Case) -> (Text, Duration) {
  with Link = Simulator.new(case.parts) {
    var driver = Driver.open()

    // If these are refused, the case starts from silence.
    _ = driver.request(case.playing) catch Unmet(_) {}
    start = Clock.monotonic()
    writes = driver.request(case.requests) catch Unmet(unmet) {
      return (copy unmet.reason.name, Clock.monotonic() - start)
    }

    ("{writes.size} writes", Clock.monotonic() - start)
  }
}

fn report(title: Str, case: Case) {
  (outcome, time) = run(case)
  Console.print("{title}: {outcome} in {time.micros()} us")
}

fn report_all(title: Str, cases: [Case]) {
  runs = cases.map(run)
  times = runs.map(((_, time)) => time.micros()).sorted()
  met = runs.count(((outcome, _)) => outcome.ends_with("writes"))
  gave_up = runs.count(((outcome, _)) => outcome == "gave_up")
  refused = runs.size - met - gave_up
  Console.print("{runs.size} {title}: {met} met, {gave_up} given up, {refused} wrongly refused")
  Console.print("  median {times[times.size / 2]} us, slowest {times[times.size - 1]} us")
}

fn main() {
  report("441 routes through 21 mixers", full_mesh())
  report("16 routes through 16 buses", crossbar(16))
  report("16 routes through 15 buses", crossbar(15))
  report_all("tangles", List.filled_by(1000, seed => tangle(u64(seed))))
  report_all("changes of setup", List.filled_by(1000, seed => tangle_in_use(u64(seed))))
}
