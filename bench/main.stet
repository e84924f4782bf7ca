// Times the driver on chips of the largest size, with the simulator's own work included.

import random
import soundroute { Driver, Request, Unmet }
import soundroute/protocol { Kind, Link, Node }
import soundroute/simulator { Part, Simulator }

data Case { parts: List<Part>, requests: List<Request> }

fn nodes(from: Int, count: Size) -> List<Node> { List.filled_by(count, i => from + i) }

fn request(source: Node, output: Node, attenuation: Int) -> Request {
  Request { name: "{source} to {output}", source, output, attenuation: u8(attenuation) }
}

// Each of 21 outputs has a mixer of its own, and wants all 21 sources.
fn full_mesh() -> Case {
  parts = List.filled(21, Part { kind: :playback, range: 63 })
    + List.filled(21, Part { kind: :mixer, inputs: nodes(0, 21), range: 63 })
    + nodes(21, 21).map(mixer => Part { kind: :line_out, inputs: [mixer], range: 63 })
  requests = nodes(0, 21)
    .flat_map(source => nodes(42, 21).map(output => request(source, output, source + output)))
  Case { parts, requests }
}

// Sixteen routes need a bus each, and any bus will do.
fn crossbar(buses: Size) -> Case {
  parts = List.filled(16, Part { kind: :playback, range: 20 })
    + List.filled(buses, Part { kind: :selector, inputs: nodes(0, 16), range: 20 })
    + List.filled(16, Part { kind: :selector, inputs: nodes(16, buses) })
    + nodes(16 + buses, 16).map(input => Part { kind: :line_out, inputs: [input], range: 20 })
  Case { parts, requests: nodes(0, 16).map(source => request(source, 32 + buses + source, 30)) }
}

// A tangle of 64 nodes. The requests are what a random setting of it plays, so they can be met.
fn tangle(seed: u64) -> Case {
  var rng = random.new(seed), parts = List<Part>(), playing = List<List<(Node, Int)>>()
  var requests = List<Request>()
  for node in nodes(0, 64) {
    kind: Kind = if node < 10 {
      :playback
    } else if node >= 54 {
      :line_out
    } else if rng.below(3) == 0 {
      :mixer
    } else {
      :selector
    }

    var inputs = List<Node>()
    if kind.role is :inner {
      for _ in 0..4 { inputs.push_unique(rng.below(node)) }
    }

    if kind.role is :output { inputs.push(node - 10) }

    var arriving: List<(Node, Int)> = if kind.role is :source { [(node, 0)] } else { [] }
    for input in inputs.first_items(if kind is :mixer { 2 } else { 1 }) {
      is_new = playing[input].all(signal => arriving.all(other => other.0 != signal.0))
      if is_new { arriving.extend(playing[input]) }
    }

    range = 12 * rng.below(2)
    notch = rng.below(range + 1)
    parts.push(Part { kind, inputs, range: u8(range) })
    playing.push(arriving.map(((source, attenuation)) => (source, attenuation + notch)))
    if kind.role is :output {
      for (source, attenuation) in playing[node] {
        requests.push(request(source, node, attenuation))
      }
    }
  }

  Case { parts, requests }
}

// Returns how the request ended, and how long it took.
fn run(case: Case) -> (Text, Duration) {
  with Link = Simulator.new(case.parts) {
    var driver = Driver.open()
    start = Clock.monotonic()
    writes = driver.request(case.requests) catch Unmet(unmet) {
      return (copy unmet.reason.name, Clock.monotonic() - start)
    }

    ("{writes.size} writes", Clock.monotonic() - start)
  }
}

fn report(title: Str, case: Case) {
  (outcome, time) = run(case)
  Console.print("{title}: {outcome} in {time.micros()} us")
}

fn main() {
  report("441 routes through 21 mixers", full_mesh())
  report("16 routes through 16 buses", crossbar(16))
  report("16 routes through 15 buses", crossbar(15))

  runs = List.filled_by(1000, seed => run(tangle(u64(seed))))
  times = runs.map(((_, time)) => time.micros()).sorted()
  met = runs.count(((outcome, _)) => outcome.ends_with("writes"))
  gave_up = runs.count(((outcome, _)) => outcome == "gave_up")
  Console.print(
    "1000 tangles: {met} met, {gave_up} given up, {1000 - met - gave_up} wrongly refused"
  )
  Console.print("  median {times[500]} us, slowest {times[999]} us")
}
