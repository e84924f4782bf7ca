// Gives requests priorities on large chips, where the steps may not be enough for all of them.

import soundroute { Driver, Hold, Options, Priority, Request, State }
import soundroute/protocol { Link, Node }
import soundroute/simulator { Part, Signal, Simulator }

fn nodes(from: Int, count: Size) -> List<Node> { List.filled_by(count, i => from + i) }

fn wish(source: Node, output: Node, priority: Priority?) -> Request {
  Request { name: "{source} to {output}", source, output, priority }
}

fn states_of(driver: Driver) -> List<State> { driver.states().map(status => status.state) }

// Twenty outputs have a mixer each, and the last has a selector of sources 0 and 1.
fn mesh() -> Simulator {
  Simulator.new(
    List.filled(20, Part { kind: :playback })
      + List.filled(20, Part { kind: :mixer, inputs: nodes(0, 20) })
      + [Part { kind: :selector, inputs: [0, 1] }]
      + nodes(20, 21).map(input => Part { kind: :line_out, inputs: [input] })
  )
}

test "of 402 requests, 401 play, and the other's rival is named" with Link = mesh() {
  set_time_limit(120s)
  mixed =
    nodes(0, 20).flat_map(source => nodes(41, 20).map(output => wish(source, output, 2 + source)))
  var driver = Driver.open()
  driver.request([wish(0, 61, 1)] + mixed + [wish(1, 61, 10)])
  expected = [State.held(Hold { reason: :conflict, rival: wish(1, 61, 10) })]
    + List.filled(401, State.playing)
  expect states_of(driver) == expected
  expect Link.signals(61) == [Signal { source: 1, attenuation: 0 }]
  for output in nodes(41, 20) {
    expect Link.signals(output) == nodes(0, 20).map(source => Signal { source, attenuation: 0 })
  }

  expect driver.handle_interrupt().is_empty() and states_of(driver) == expected
}
