// Random changes to a list of requests. Each test that draws them has its own habits, which lead it
// to the situations that it checks.

import random
import soundroute { Priority, Request }
import ./desks { Desk, pick }

// Each edit picks a pair of ends, and withdraws any request that they have.
pub table Edit        | requests_pair: Bool | withdraws_another: Bool {
  request             | true                | false
  withdraw            | false               | false
  withdraw_two        | false               | true
  request_for_another | true                | true
}

pub data Habits {
  max_edits: Size = 1,

  // How many more times, at most, it may pick ends to get an output that's in use.
  max_repicks: Size = 0,

  // Each of these is drawn from evenly.
  edits: List<Edit>,
  attenuations: List<u8>,
  priorities: List<Priority?> = [none],

  // One new request in this many is a fallback.
  fallback_odds: Size? = none,
}

pub fn edited(
  edit rng: random.Rng,
  desk: Desk,
  take requests: List<Request>,
  habits: Habits,
) -> List<Request> {
  for _ in 0..=rng.below(habits.max_edits) {
    var ends = desk.random_ends(edit rng)
    for _ in 0..rng.below(habits.max_repicks + 1) {
      if not requests.any(each => each.output == ends.1) { ends = desk.random_ends(edit rng) }
    }

    kind = pick(edit rng, habits.edits)
    requests.retain(each => (each.source, each.output) != ends)
    if kind.withdraws_another and not requests.is_empty() {
      _ = requests.remove(rng.below(requests.size))
    }

    if not kind.requests_pair { continue }

    is_fallback = habits.fallback_odds is some(odds) and rng.below(odds) == 0
    request = Request {
      name: "any",  // The driver has to tell them apart by their ends.
      source: ends.0,
      output: ends.1,
      attenuation: pick(edit rng, habits.attenuations),
      fallback_for: if is_fallback { pick(edit rng, desk.contacts()) } else { none },
      priority: pick(edit rng, habits.priorities),
    }

    requests.insert(rng.below(requests.size + 1), request)
  }

  requests
}
