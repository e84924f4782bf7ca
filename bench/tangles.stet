// Random chips with many ways through them, and lists of requests that they can meet.

import random
import soundroute { Request }
import soundroute/protocol { Kind, Node, max_nodes }
import soundroute/simulator { Part }

pub fn request(source: Node, output: Node, attenuation: Int) -> Request {
  Request { name: "{source} to {output}", source, output, attenuation: u8(attenuation) }
}

// The first 10 nodes are sources, and the last 10 are outputs.
pub fn tangled_chip(edit rng: random.Rng, size: Size = max_nodes) -> List<Part> {
  var parts = List<Part>()
  for node in 0..size {
    kind: Kind = if node < 10 {
      :playback
    } else if node >= size - 10 {
      :line_out
    } else if rng.below(3) == 0 {
      :mixer
    } else {
      :selector
    }

    var inputs = List<Node>()
    if kind.role is :inner {
      for _ in 0..4 { inputs.push_unique(rng.below(node)) }
    }

    if kind.role is :output { inputs.push(node - 10) }
    parts.push(Part { kind, inputs, range: u8(12 * rng.below(2)) })
  }

  parts
}

// Asks for what a random setting of the chip plays.
pub fn random_setup(edit rng: random.Rng, parts: [Part]) -> List<Request> {
  var playing = List<List<(Node, Int)>>(), requests = List<Request>()
  for node, part in parts {
    var inputs = copy part.inputs
    rng.shuffle(edit inputs)
    var arriving: List<(Node, Int)> = if part.kind.role is :source { [(node, 0)] } else { [] }
    for input in inputs.first_items(if part.kind is :mixer { 2 } else { 1 }) {
      is_new = playing[input].all(signal => arriving.all(other => other.0 != signal.0))
      if is_new { arriving.extend(playing[input]) }
    }

    notch = rng.below(Int(part.range) + 1)
    playing.push(arriving.map(((source, attenuation)) => (source, attenuation + notch)))
    if part.kind.role is :output {
      for (source, attenuation) in playing[node] {
        requests.push(request(source, node, attenuation))
      }
    }
  }

  requests
}
