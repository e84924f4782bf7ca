# soundroute
A driver for an invented sound chip (CHIP.md), for desks where a private call must never reach the
studio feed. It asks the chip for its converters, mixers, selectors and sockets, finds paths for the
routes that you request, and spreads each one's volume over the amplifiers on the way. It tells
headsets apart by their resistance, and reroutes in a few writes when one is plugged in.

## Using it
Add the package with `stet add DIR radio/soundroute`. This program runs on a simulated chip:

```stet
import radio/soundroute { Driver, Request }
import radio/soundroute/protocol { Link }
import radio/soundroute/station { caller, earphone_a, program, speaker, studio }

fn main() {
  var chip = station.chip()
  var driver = with Link = edit chip { Driver.open() }
  with Link = edit chip {
    driver.keep_separate(caller, studio)
    driver.request([
      Request { name: "show", source: program, output: studio, attenuation: 6 },
      Request { name: "headset", source: caller, output: earphone_a },
      Request { name: "desk", source: caller, output: speaker, fallback_for: earphone_a },
    ])
  }

  // The call leaves the speaker, and plays in the earbuds at their own volume.
  chip.plug(earphone_a, station.earbuds)
  writes = with Link = edit chip { driver.handle_interrupt() }
  Console.print("{writes}")
}
```

For a board, provide `Link` yourself. Its one operation sends a 16-bit command and returns the
answer. demo/main.stet tells a longer story, and `stet build demo/main.stet -o tmp/demo` builds it.

| Call | What it does |
|-|-|
| `Driver.open(options)` | Discovers the chip and silences it. The options are the headset models to recognize, and the search's budget. |
| `nodes()` | Lists each node's kind, inputs and amplifier range. |
| `request(requests)` | Replaces all the requests, and routes them. |
| `handle_interrupt()` | Identifies what was plugged in or pulled out, and reroutes. It also restores a chip that was reset. |
| `keep_separate(source, output)` | Refuses every request that would join the pair, until `allow(source, output)`. |
| `plug(node)` | Says what's in a headset socket. |

If there's no valid routing, a call fails with `Unmet`, which holds the request and the reason, and
the old routing stays. If the link or the chip fails, it fails with `ChipError`, and making the call
again finishes the change.

A routing is valid if each output gets just the sources that were requested for it, each at exactly
its volume. A request with an end on a headset socket waits until a known headset is there.

## What's proved, checked and tested
**Checked on every write, by a check that's proved.** No write makes an unmuted path between a pair
that's declared separate. No selector or power switch moves while it has an unmuted path to an
output. A write that failed this check would panic and not be sent, and there's no other way to the
link but the commands that only read. When a change is finished, a second check confirms that no
separate pair is joined. The checks read the driver's record of the chip. That the record matches
the chip, and that the driver never plans a write that fails them, are only tested.

**Proved.**
- The search always ends.
- A call that fails with `Unmet` leaves the standing requests as they were, and neither a request
  nor an interrupt lifts a separation.
- A plug is identified just when it matches a model, and as the most attenuated model that matches.
  The search is only given routes whose ends are ready, each turned down at least as far as its
  output needs. Matching a resistance, and deciding from a plug what's ready, are only tested.

**Only tested,** against the simulated chip, and a search that tries every setting of small chips:
- The search finds a valid routing whenever there is one, unless its budget runs out, and it stops
  when that does.
- A route that's playing isn't moved or muted if the new routes fit around it.
- Volumes are exact, and nothing is louder midway through a change than at one of its ends.
- After an unmet request, the old routes play on.
- Discovery, and recovery from lost commands, timeouts and resets.

## Speed
bench/main.stet times 64-node chips, without the link's delays. 16 routes take about 0.1 ms, and 441
routes about 2.5 ms. A search that uses up the default budget takes about 25 ms. On 1,000 tangled
chips whose requests can all be met, it gives up on 2.
