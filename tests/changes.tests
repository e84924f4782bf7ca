// Changes a whole setup at once, while the old one is playing.

import random
import soundroute { Driver, Options, Request, Unmet }
import soundroute/protocol { Link }
import soundroute/simulator { Part, Simulator }
import ../fixtures/builders { wish }
import ../fixtures/tangles { random_setup, tangled_chip }
import ./support/probes { signal }
import ./support/recorder { Fault, Recorder }

// There are so many ways through this chip that a bad start can use up the default budget.
fn dense_chip() -> List<Part> {
  [
    Part { kind: :playback, range: 6 },
    Part { kind: :playback },
    Part { kind: :playback, range: 6 },
    Part { kind: :selector, inputs: [0] },
    Part { kind: :mixer, inputs: [0, 1, 2, 3] },
    Part { kind: :selector, inputs: [0, 1] },
    Part { kind: :selector, inputs: [0, 1, 4, 5] },
    Part { kind: :mixer, inputs: [0, 2, 4, 6], range: 12 },
    Part { kind: :selector, inputs: [0, 3, 4, 5, 6], range: 63 },
    Part { kind: :selector, inputs: [3, 6] },
    Part { kind: :selector, inputs: [1, 2, 3, 4], range: 63 },
    Part { kind: :mixer, inputs: [1, 2, 3, 4, 9, 10] },
    Part { kind: :selector, inputs: [3, 4, 7, 11] },
    Part { kind: :mixer, inputs: [3, 6, 8, 11] },
    Part { kind: :selector, inputs: [4, 5, 6, 7, 10, 11] },
    Part { kind: :line_out, inputs: [12], range: 12 },
    Part { kind: :line_out, inputs: [13] },
    Part { kind: :line_out, inputs: [14], range: 63 },
  ]
}

fn six_requests() -> List<Request> {
  [
    wish(0, 15, 27),
    wish(0, 16, 18),
    wish(0, 17, 30),
    wish(1, 17, 25),
    wish(2, 15, 30),
    wish(2, 17, 33),
  ]
}

test "six requests are met with one of them playing at another volume"
    with Link = Simulator.new(dense_chip()) {
  var driver = Driver.open()
  driver.request([wish(0, 17, 16)])
  driver.request(six_requests())
  expect Link.signals(15) == [signal(0, 27), signal(2, 30)]
  expect Link.signals(16) == [signal(0, 18)]
  expect Link.signals(17) == [signal(0, 30), signal(1, 25), signal(2, 33)]
}

// Whether a newly opened driver meets the requests, after it has been asked for those `playing`.
fn is_met(
  parts: [Part],
  playing: [Request],
  wanted: [Request],
  options: Options = Options {},
) -> Bool {
  with Link = Simulator.new(copy parts) {
    var driver = Driver.open(options)
    _ = driver.request(playing) catch Unmet(_) {}
    _ = driver.request(wanted) catch Unmet(unmet) {
      expect unmet.reason == :gave_up
      return false
    }

    true
  }
}

test "what a new driver meets with a tenth of the budget is met whatever is playing" (seed: u64) {
  set_time_limit(120s)
  var rng = random.new(seed)
  parts = if rng.below(4) == 0 { dense_chip() } else { tangled_chip(edit rng) }
  wanted = random_setup(edit rng, parts)
  max_steps = 500 + rng.below(3000)
  if not is_met(parts, [], wanted, Options { max_steps: max_steps / 10 }) { return }

  // These are some of the wanted routes, in another order and at full volume.
  var some_of_them = wanted.map(each => wish(each.source, each.output))
  rng.shuffle(edit some_of_them)
  some_of_them.truncate(rng.below(wanted.size))

  for playing in [[], some_of_them, random_setup(edit rng, parts)] {
    expect is_met(parts, playing, wanted, Options { max_steps })
  }
}

test "with priorities, a tenth of the budget is enough if it meets the essential ones" (seed: u64) {
  set_time_limit(120s)
  var rng = random.new(seed)
  parts = if rng.below(4) == 0 { dense_chip() } else { tangled_chip(edit rng) }
  var wanted = random_setup(edit rng, parts)
  for edit each in wanted {
    if rng.below(3) == 0 { each.priority = 1 + rng.below(3) }
  }

  max_steps = 500 + rng.below(3000)
  if not is_met(parts, [], wanted, Options { max_steps: max_steps / 10 }) { return }
  expect is_met(parts, random_setup(edit rng, parts), wanted, Options { max_steps })
}

// A search that starts from half of a change could run out of steps where the first one didn't.
test "however hard a change was to find, making a failed call again finishes it" (seed: u64)
    with Link = Recorder {} {
  set_time_limit(120s)
  var rng = random.new(seed)
  parts = tangled_chip(edit rng)
  Link.start_over(parts)
  var driver = Driver.open(Options { max_steps: 500 + rng.below(3000) })
  _ = driver.request(random_setup(edit rng, parts)) catch Unmet(_) {}

  wanted = random_setup(edit rng, parts)
  Link.forget()
  Link.suffer(Fault(:lost_commands, after_writes: 1 + rng.below(60)))
  _ = driver.request(wanted) catch e {
    if e is Unmet(_) { return }
  }

  Link.mend()
  expect driver.request(wanted) succeeds
}
