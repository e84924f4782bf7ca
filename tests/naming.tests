// Changes several requests at once, and looks at which one a conflict names.

import soundroute { Driver, Request, Unmet }
import soundroute/protocol { Link }
import soundroute/simulator { Part, Simulator }
import ../fixtures/builders { wish }

// Outputs 6 and 7 share every amplifier, and output 8 can have one of its own for source 1.
fn nine_nodes() -> Simulator {
  Simulator.new([
    Part { kind: :playback, range: 12 },
    Part { kind: :playback, range: 12 },
    Part { kind: :selector, inputs: [1], range: 12 },
    Part { kind: :mixer, inputs: [0, 1] },
    Part { kind: :mixer, inputs: [0, 2] },
    Part { kind: :selector, inputs: [3, 4] },
    Part { kind: :line_out, inputs: [3] },
    Part { kind: :line_out, inputs: [3] },
    Part { kind: :line_out, inputs: [5] },
  ])
}

test "of two new volumes, the one that doesn't fit is named, in every order"
    with Link = nine_nodes() {
  set_time_limit(120s)
  var rest: List<Request> = [wish(0, 8), wish(0, 7), wish(0, 6), wish(1, 6), wish(1, 8), wish(1, 7)]
  var requests = List<Request>()
  while not rest.is_empty() { requests.push(rest.remove(each(0..rest.size))) }

  var driver = Driver.open()
  driver.request(requests)
  for edit request in requests {
    if request.source == 1 and request.output != 6 { request.attenuation = 6 }
  }

  commands = Link.exchange.calls.size
  expect driver.request(requests) fails Unmet(unmet)
    and unmet == Unmet { request: wish(1, 7, 6), reason: :conflict }
  expect Link.exchange.calls[commands..].all(call => call.args.command < 0x8000)
}
