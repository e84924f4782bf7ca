# soundroute
A driver for an invented sound chip (CHIP.md), for desks where a private call must never reach the
studio feed. It asks the chip for its converters, mixers, selectors and sockets, finds paths for the
routes that you request, and spreads each one's volume over the amplifiers on the way. It tells
headsets apart by their resistance, and reroutes in a few writes when one is plugged in.

## Using it
Add the package with `stet add DIR radio/soundroute`. This program runs on a simulated chip:

```stet
import radio/soundroute { Driver, Request }
import radio/soundroute/protocol { Link }
import radio/soundroute/station { caller, earphone_a, program, speaker, studio }

fn main() {
  var chip = station.chip()
  var driver = with Link = edit chip { Driver.open() }
  with Link = edit chip {
    driver.keep_separate(caller, studio)
    driver.request([
      Request { name: "show", source: program, output: studio, attenuation: 6 },
      Request { name: "headset", source: caller, output: earphone_a },
      Request { name: "desk", source: caller, output: speaker, fallback_for: earphone_a },
    ])
  }

  // The call leaves the speaker, and plays in the earbuds at their own volume.
  chip.plug(earphone_a, station.earbuds)
  writes = with Link = edit chip { driver.handle_interrupt() }
  Console.print("{writes}")
}
```

For a board, provide `Link` yourself. Its one operation sends a 16-bit command and returns the
answer. demo/main.stet tells a longer story, and `stet build demo/main.stet -o tmp/demo` builds it.

| Call | What it does |
|-|-|
| `Driver.open(options)` | Discovers the chip and silences it. The options are the headset models to recognize, and the search's budget. |
| `nodes()` | Lists each node's kind, inputs and amplifier range. |
| `request(requests)` | Replaces all the requests, and routes them. |
| `handle_interrupt()` | Identifies what was plugged in or pulled out, and reroutes. It also restores a chip that was reset. |
| `keep_separate(source, output)` | Refuses every request that would join the pair, until `allow(source, output)`. |
| `plug(node)` | Says what's in a headset socket. |

If there's no valid routing, a call fails with `Unmet`, which holds the request and the reason, and
the old routing stays. But a headset's routes still end when it goes, and a fallback still ends when
something is plugged in in its place. If that fallback shares every wire with routes that should go
on, those on its least shared wire go silent with it, until the requests are met. If the link or the
chip fails, the call fails with `ChipError`, and making it again finishes the change.

A routing is valid if each output gets just the sources that were requested for it, each at exactly
its volume. A request with an end on a headset socket waits until a known headset is there.

## What's proved, checked and tested
**Proved,** for any chip, any answers on the link and any order of calls:
- No write makes an unmuted path between a pair that's declared separate, and no selector or power
  switch moves while it has an unmuted path to an output. The only other commands are questions.
- When a change is finished, no output has an unmuted path from a source that a standing request
  doesn't ask for, and no separate pair is joined.
- A call that fails with `Unmet` leaves the standing requests as they were.
- Only `allow` lifts a separation, and only for the pair that it's given.
- The search ends. After one look at each route, it tries at most `max_steps` routes and wires.
- A plug is identified just when both of its resistances are in a model's ranges, and as the most
  attenuated model that matches.
- The search is given just the requests whose ends are wired in or on a known headset, and a
  fallback only while its contact is vacant. Each has its own attenuation plus its earphone's.

**Where the proofs stop.** The first two are about the driver's record of the chip. It's proved that
the mutes and selectors are read into that record whole, that each write is encoded as CHIP.md says,
and that after a write fails, no other is sent until the chip has been read again. That the chip
does what the record says, and that a reset is noticed, are only tested. The last three are about
single steps. Passing them the right budget, resistances and models, and noticing each plug, are
only tested.

**Checked at run time.** Each write is also checked for a leak or a click before it's sent, and each
finished change for a leak. Those checks would panic, and are proved never to fail.

After a call that has measured a plug and hasn't failed with `ChipError`, the record has no unmuted
path for a fallback whose contact isn't vacant. It's proved that every such call checks this, for
every such fallback. That check would panic, and it's only tested that it never does.

The rest of the driver isn't proved free of panics either: its indexes and sums are guarded, and the
code that spreads volume panics if its amplifiers turn out not to balance.

**Only tested,** against the simulated chip, and a search that tries every setting of small chips:
- The search finds a valid routing whenever there is one, unless its budget runs out, and every
  route in it plays.
- Requests that a newly opened driver meets with a tenth of the budget are met whatever is playing.
- A route that's playing is muted only if it can't stay where it is beside those that play on, or
  the budget runs out before the search has found a way for it to stay.
- Volumes are exact, and nothing is louder midway through a change than at one of its ends.
- After an unmet request, the old routes that no plug has ended play on, and the right request is
  named. A fallback takes just the routes on its least shared wire with it.
- A headset's routes end when it's pulled out or swapped, and no fallback starts beside a plug.
- Discovery, and recovery from lost commands, timeouts and resets.

The random shifts in tests/ run on the sample chip and on 64-node chips, with the common headsets
and a program's own. They include faults, and plugs that are swapped partway through a call.

## Speed
bench/main.stet times 64-node chips, without the link's delays. 16 routes take about 0.1 ms, and 441
routes about 2.5 ms. A search that uses up the default budget takes about 25 ms. On 1,000 tangled
chips whose requests can all be met, it gives up on 3 from silence, and on 11 when a wholly
different setup is playing. test/tangles.sh checks that those stay rare.
