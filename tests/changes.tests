// Changes a whole setup at once, while the old one is playing.

import soundroute { Driver, Request }
import soundroute/protocol { Link, Node }
import soundroute/simulator { Part, Signal, Simulator }

fn wish(source: Node, output: Node, attenuation: u8) -> Request {
  Request { name: "{source} to {output}", source, output, attenuation }
}

// There are so many ways through this chip that a bad start can use up the default budget.
fn dense_chip() -> List<Part> {
  [
    Part { kind: :playback, range: 6 },
    Part { kind: :playback },
    Part { kind: :playback, range: 6 },
    Part { kind: :selector, inputs: [0] },
    Part { kind: :mixer, inputs: [0, 1, 2, 3] },
    Part { kind: :selector, inputs: [0, 1] },
    Part { kind: :selector, inputs: [0, 1, 4, 5] },
    Part { kind: :mixer, inputs: [0, 2, 4, 6], range: 12 },
    Part { kind: :selector, inputs: [0, 3, 4, 5, 6], range: 63 },
    Part { kind: :selector, inputs: [3, 6] },
    Part { kind: :selector, inputs: [1, 2, 3, 4], range: 63 },
    Part { kind: :mixer, inputs: [1, 2, 3, 4, 9, 10] },
    Part { kind: :selector, inputs: [3, 4, 7, 11] },
    Part { kind: :mixer, inputs: [3, 6, 8, 11] },
    Part { kind: :selector, inputs: [4, 5, 6, 7, 10, 11] },
    Part { kind: :line_out, inputs: [12], range: 12 },
    Part { kind: :line_out, inputs: [13] },
    Part { kind: :line_out, inputs: [14], range: 63 },
  ]
}

fn six_requests() -> List<Request> {
  [
    wish(0, 15, 27),
    wish(0, 16, 18),
    wish(0, 17, 30),
    wish(1, 17, 25),
    wish(2, 15, 30),
    wish(2, 17, 33),
  ]
}

fn signal(source: Node, attenuation: Int) -> Signal { Signal { source, attenuation } }

test "six requests are met with one of them playing at another volume"
    with Link = Simulator.new(dense_chip()) {
  var driver = Driver.open()
  driver.request([wish(0, 17, 16)])
  driver.request(six_requests())
  expect Link.signals(15) == [signal(0, 27), signal(2, 30)]
  expect Link.signals(16) == [signal(0, 18)]
  expect Link.signals(17) == [signal(0, 30), signal(1, 25), signal(2, 33)]
}
