# soundroute
A driver for an invented sound chip (CHIP.md), for desks where a private call must never reach the
studio feed. It asks the chip for its converters, mixers, selectors and sockets, finds paths for the
routes that you request, and spreads each one's volume over the amplifiers on the way. It tells
headsets apart by their resistance, and reroutes in a few writes when one is plugged in.

## Using it
Add the package with `stet add DIR radio/soundroute`. This program runs on a simulated chip:

```stet
import radio/soundroute { Driver, Request }
import radio/soundroute/protocol { Link }
import radio/soundroute/station {
  caller, earphone_a, earphone_b, microphone_a, microphone_b, program, speaker, studio, to_caller,
}

fn main() {
  var chip = station.chip()
  var driver = with Link = edit chip { Driver.open() }
  with Link = edit chip {
    driver.keep_separate(caller, studio)
    driver.request([
      Request { name: "show", source: program, output: studio, attenuation: 6 },
      Request { name: "A listens", source: caller, output: earphone_a, priority: 5 },
      Request { name: "A talks", source: microphone_a, output: to_caller, priority: 5 },
      Request { name: "B talks", source: microphone_b, output: to_caller, priority: 3 },
      Request { name: "desk", source: caller, output: speaker, fallback_for: earphone_a },
    ])
  }

  // The call leaves the speaker, and plays in A's earbuds. There's room for only one microphone.
  chip.plug(earphone_a, station.earbuds)
  chip.plug(earphone_b, station.office_headset)
  with Link = edit chip { driver.handle_interrupt() }
  for status in driver.states() { Console.print("{status}") }
}
```

```text
"show" is playing
"A listens" is playing
"A talks" is playing
"B talks" is held: it doesn't fit beside "A talks"
"desk" is waiting
```

For a board, provide `Link` yourself. Its one operation sends a 16-bit command and returns the
answer. demo/main.stet tells a longer story, and `stet build demo/main.stet -o tmp/demo` builds it.

| Call | What it does |
|-|-|
| `Driver.open(options)` | Discovers the chip and silences it. The options are the headset models to recognize, and the search's budget. |
| `nodes()` | Lists each node's kind, inputs and amplifier range. |
| `request(requests)` | Replaces all the requests, and routes them. |
| `handle_interrupt()` | Identifies what was plugged in or pulled out, and reroutes. It also restores a chip that was reset. |
| `keep_separate(source, output)` | Refuses every request that would join the pair, until `allow(source, output)`. |
| `plug(node)` | Says what's in a headset socket. |
| `states()` | Gives each standing request with its state, in the list's order. It doesn't use the link. |

A request without a priority is *essential*. If there's no valid routing for those, a call fails
with `Unmet`, which holds the request and the reason, and the old routing stays. But a headset's
routes still end when it goes, and a fallback still ends when something is plugged in in its place.
If that fallback shares every wire with routes that should go on, those on its least shared wire go
silent with it, until the requests are met. For a conflict, the request that's named has a part in
it, unless the search's steps ran out before that was known.

A routing is valid if each output gets just the sources that were requested for it, each at exactly
its volume. A request with an end on a headset socket waits until a known headset is there.

If a playing headset is swapped for one that's played more quietly, the first write mutes that
earphone, and its routes come back at their new volume. The rest of the change goes as if the
earphone had already been silent.

## When the link fails
If the link or the chip fails, the call fails with `ChipError`, and making it again finishes the
change. Whichever call comes next reads the chip again, and leaves each route that's heard on the
path that it's heard on, if it can.

A list that fails this way isn't accepted. The old requests stand, and later calls go by them, so
the routes that it added end. But a caller who has gone off the air mustn't come back unasked. Until
a list succeeds, a route that a failed list left out only plays on while it's still heard. Once it's
silent, or would have to move, it counts as not asked for.

## Priorities and states
A priority runs from 1 to 255, and higher wins. A request is *due* when the plugs call for it. Each
call that routes takes the essential ones first, and then the others by priority. On a tie, those
playing at the volume now asked go first, then those playing at another, then the rest, each in the
list's order. After a failure, one that's heard goes ahead of one that isn't. A request plays if
some valid routing has it together with those ahead of it that play. That routing may also have due
requests that are behind it. Otherwise the request is held, and the call still succeeds. A
malformed, duplicate or separate request refuses the whole list, whatever its priority.

| State | What it means |
|-|-|
| `playing` | It's heard, at its volume. |
| `waiting` | It isn't due. |
| `held(hold)` | It's silent until a request or an interrupt has room for it. `hold.reason` is `no_path`, `too_loud`, `conflict` or `gave_up`. |
| `pending` | It's due but silent. A failed list left it out, or no call has routed the list since a plug was found changed or a failure changed what plays. |
| `unknown` | The link or the chip has failed, and no call has settled the chip yet. |

For a conflict, `hold.rival` is the request at which it stops fitting, going in order through the
playing ones ahead of it. It's none if the steps ran out before that was known.

## When a route moves
A change *moves* a route if its ends are joined both before and after, by different paths, and
*ends* one if they're only joined before. A change that moves a route and ends none gets ready
first. It turns on the new nodes and sets the amplifiers while the old path plays, so the route is
silent only for the mutes, selector moves and unmutes. On the sample chip, putting the caller on the
air silences the show for five writes. Any other change mutes first. Nodes that are no longer used
are always turned off last.

There's one exception. If turning an amplifier up early would make a route louder on its old path
than at either end of the change, that write comes just after the last unmute. Until then, the
routes through that amplifier play, but too quietly.

## What's proved, checked and tested
**Proved of the driver's record of the chip,** for any chip, any answers on the link and any order
of calls:
- No write makes an unmuted path between a pair that's declared separate, and no selector or power
  switch moves while it has an unmuted path to an output. The only other commands are questions.
- When a change is finished, no output has an unmuted path from a source that a standing request
  doesn't ask for, and no separate pair is joined.
- A request that's reported as waiting, held or pending has no unmuted path, and one that's reported
  as playing has one. A waiting one isn't due, and a held or pending one is. States are unknown just
  while a change is unfinished.
- A call that fails, with `Unmet` or `ChipError`, leaves the standing requests as they were. A
  refused one may still write to the chip, after a change of plug, a reset or a `ChipError`.
- When a change is finished, no route that's recorded as left out and since silent has an unmuted
  path. Keeping that record is only tested.
- Only `allow` lifts a separation, and only for the pair that it's given.

That the record matches the real chip is partly proved. Each write is encoded as CHIP.md says, the
chip's answers about its mutes and selectors go into the record whole, and once a write is known to
have failed, no other is sent until the chip has been read again. The rest is only tested:
discovering the nodes and wires, asking the right questions, recording power and volume, and
noticing a lost command or a reset.

**Proved of single steps.** That the driver gives each step the right input, and acts on all of its
answer, is only tested. So is noticing each plug.
- *Planning a move.* If a change moves a route and ends none, nothing else comes between its mutes,
  selector moves and unmutes. This assumes that every node with an unmuted path to an output has
  power, as the driver always leaves it.
- *Planning any change.* A path that has power, and is the same before and after, is never muted.
  Its volume can still dip, even for the whole of another route's move. The mutes for a quieter
  headset come before the plan, and aren't part of it.
- *Searching.* A search ends. After one look at each route, it tries no more routes and wires than
  it has steps, for the essential requests, the others, their rivals and naming a conflict together.
  Putting a playing route back on its own path isn't counted, since there's no choice to try. After
  a link failure a call may search more than once, and each search takes what it tries out of the
  call's `max_steps`.
- *Identifying a plug.* A plug is identified just when both of its resistances are in a model's
  ranges. If several models match, it's taken for the one that's played most quietly.
- *Picking the requests that are due.* These are just the ones whose ends are wired in or on a known
  headset, and a fallback only while its contact is vacant. Each keeps its priority, and is turned
  down by its own attenuation plus its earphone's.

**Checked at run time.** Each write is also checked for a leak or a click before it's sent, and each
finished change for a leak. Those checks would panic, and are proved never to fail.

After a call that has measured a plug and hasn't failed with `ChipError`, the record has no unmuted
path for a fallback whose contact isn't vacant. It's proved that every such call checks this, for
every such fallback. That check would panic, and it's only tested that it never does.

The rest of the driver isn't proved free of panics either: its indexes and sums are guarded, and the
code that spreads volume panics if its amplifiers turn out not to balance.

**Only tested,** against the simulated chip, and a search that tries every setting of small chips:
- The search finds a valid routing whenever there is one, unless its budget runs out, and every
  route in it plays.
- Essential requests that a newly opened driver meets with a tenth of the budget are met whatever is
  playing.
- Priorities decide which requests play, and a held one has the right reason and rival. However
  small the budget, one is held for a conflict only if no valid routing has it together with the
  playing requests ahead of it.
- A hard request leaves steps for the easy ones behind it. One that's playing as asked isn't given
  up if it can stay where it is, beside the routes as the call leaves them.
- A playing request is due and is heard at its volume, and a silent one is pending just when it
  should be.
- A route that's playing is muted only if it can't stay where it is beside those that play on, or
  the budget runs out before the search has found a way for it to stay.
- A change gets ready first just if it moves a route and ends none, and an amplifier is left until
  after the unmutes only if it would have made a route too loud.
- Volumes are exact, and nothing is louder midway through a change than at one of its ends.
- After an unmet request, the old routes that no plug has ended play on, and the request that's
  named has a part in the conflict. A fallback takes just the routes on its least shared wire with
  it.
- A conference of up to 16 people, on a chip with a mixer of all its sources for each, is met in any
  order and with any priorities, and someone who joins moves nobody.
- Once a playing headset is found swapped for a quieter one, its mute is the next write.
- After a link failure, no interrupt, declaration or refused list starts a route that a failed list
  added or left out. A route that's heard wins a tie, and isn't muted if it can stay. A call that's
  made again ends as it would have without the failure.
- A headset's routes end when it's pulled out or swapped, and no fallback starts beside a plug.
- Discovery, and recovery from lost commands, timeouts and resets.

The random shifts in tests/ run on the sample chip and on 64-node chips, with the common headsets
and a program's own. They include faults, and plugs that are swapped partway through a call.

## Speed
bench/main.stet times 64-node chips, without the link's delays. 16 routes take about 0.1 ms, and 441
routes about 2.5 ms. A conference of 16 takes under 1 ms. A search that uses up the default budget
takes about 25 ms. On 1,000 tangled chips whose requests can all be met, it gives up on 3 from
silence, and on 11 when a wholly different setup is playing. If every request has a priority, it
holds some as given up on 6 from silence. test/tangles.sh checks that those stay rare. 992 requests
with priorities, most of them in conflict, take under 10 ms. Moving 899 routes at once takes about
20 ms.
