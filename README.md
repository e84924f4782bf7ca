# soundroute
soundroute is a Stet package that drives an invented sound chip, which CHIP.md describes. It's for
the desks of a radio station's call screeners, who swap headsets all day and must never let a
private call reach the studio feed.

You tell the driver which sources should reach which outputs, how loudly, and which must be kept
apart. It finds paths through the chip's mixers and selectors, and sets its amplifiers. When someone
plugs in a headset, it works out which model that is, and reroutes without a leak or a click.

## Getting started
You don't need a chip, since the package comes with a simulated one. With this package in a folder
named soundroute, make a program beside it:

```sh
stet new desk tool empty
cd desk
stet add ../soundroute radio/soundroute
```

Put this in src/main.stet:

```stet
import radio/soundroute { Driver, Request }
import radio/soundroute/protocol { Link }
import radio/soundroute/station {
  caller, earphone_a, earphone_b, microphone_a, microphone_b, program, speaker, studio, to_caller,
}

fn main() {
  var chip = station.chip()
  var driver = with Link = edit chip { Driver.open() }
  with Link = edit chip {
    driver.keep_separate(caller, studio)
    driver.request([
      Request { name: "show", source: program, output: studio, attenuation: 6 },
      Request { name: "A listens", source: caller, output: earphone_a, priority: 5 },
      Request { name: "A talks", source: microphone_a, output: to_caller, priority: 5 },
      Request { name: "B talks", source: microphone_b, output: to_caller, priority: 3 },
      Request { name: "desk", source: caller, output: speaker, fallback_for: earphone_a },
    ])
  }

  // The call leaves the speaker, and plays in A's earbuds. There's room for only one microphone.
  chip.plug(earphone_a, station.earbuds)
  chip.plug(earphone_b, station.office_headset)
  with Link = edit chip { driver.handle_interrupt() }
  for status in driver.states() { Console.print("{status}") }
}
```

Then `stet run` prints:

```text
"show" is playing
"A listens" is playing
"A talks" is playing
"B talks" is held: it doesn't fit beside "A talks"
"desk" is waiting
```

On a real board, provide the `Link` port yourself. Its one operation sends a 16-bit command to the
chip and returns the answer. Call `handle_interrupt` whenever the chip raises its interrupt.

For a longer story that shows each write, run `stet run demo/main.stet` in this package's folder.

## Everyday use
| Call | What it does |
|-|-|
| `Driver.open(options)` | It discovers the chip and silences it. The options are the headset models to recognize, and `max_steps`, the budget for each call's search. |
| `request(requests)` | It replaces all the requests, routes them, and returns the writes that it made. |
| `handle_interrupt()` | It identifies what was plugged in or pulled out, and reroutes. It also restores a chip that was reset. |
| `keep_separate(source, output)` | It has the driver refuse every request that would join the pair, until you call `allow(source, output)`. |
| `states()` | It gives each request with its state, in the list's order. It doesn't use the link. |
| `plug(node)` | It says what's in a headset socket. |
| `nodes()` | It lists each node's kind, inputs and amplifier range. |

### Requests
A request asks for a route from a `source` to an `output`, at an `attenuation` in dB below full
volume. The last list that succeeded *stands* until another does. A routing is *valid* if each
output gets just the sources that were requested for it, each at exactly its volume.

A request is *due* when the plugs call for it. One with an end on a headset socket is due while a
known headset is there, and a sensitive model is turned down further. A request with `fallback_for`
is due only while nothing is plugged into that earphone or microphone.

A `priority` runs from 1 to 255, and higher wins. A request that has one is *held* if it doesn't
fit, and the call still succeeds. A request without a priority is *essential*, and the call fails if
that can't be met. So give a priority to everything that you could do without.

| State | What it means |
|-|-|
| `playing` | It's heard, at its volume. |
| `waiting` | It isn't due. |
| `held(hold)` | It's silent until a request or an interrupt has room for it. `hold.reason` is `no_path`, `too_loud`, `conflict` or `gave_up`. For a conflict, `hold.rival` is a request that's in its way. |
| `pending` | It's due but silent. A failed list left it out, or no call has routed the list since a plug was found changed or a failure changed what plays. |
| `unknown` | The link or the chip has failed, and no call has settled the chip yet. |

### When a call fails
A call fails with `Unmet` if there's no valid routing for the essential requests. That names a
request and gives the reason. The old routing stays, but a headset's routes still end when it goes,
and a fallback still ends when something is plugged in in its place. A malformed, duplicate or
separate request refuses the whole list in the same way, whatever its priority.

A call fails with `ChipError` if the link or the chip fails. Make the call again, and it finishes
the change. A list that fails this way isn't accepted, so the old requests stand until then.

## Limits
- A cable to a 600 ohm line input is taken for studio headphones, and gets the call. If your station
  has such cables, give `Driver.open` your own headset models, with narrower ranges.
- The chip can't mute a socket by itself. Between a swap and the call that handles its interrupt,
  the new plug gets what the old one did, or what a call that's under way was setting up for it.
- After a link failure, the next call reads the whole chip first. On the sample chip, a swapped plug
  is then muted by the 35th command, and not the 3rd.
- A list that only withdraws a route can be refused, since the routes that are left may only have
  fitted by sharing a mixer with it. Priorities avoid this.
- One unmet essential request holds up the others, and even keeps a fallback from starting. Each
  interrupt reports it again, and starts no other route, until there's room or you withdraw it.
  Priorities avoid this too.
- The show can go silent with a fallback whose wires it shares, until the requests are met. That
  happens if the fallback has to end, shares every one of its wires, and no valid routing is found.
  The routes on its least shared wire then end with it.
- On a tangled chip, a playing request with a priority can be given up though everything fits. A
  larger `max_steps` makes that rarer.
- A link that takes nearly the full 100 ms to answer may be taken as failed.

## What's proved, checked and tested
In short, it's proved that no write joins a separate pair or clicks, going by the driver's record of
the chip. That the search finds a routing when there is one, and that volumes are right, is only
tested.

**These are proved of the driver's record of the chip,** for any chip, any answers on the link and
any order of calls:
- No write makes an unmuted path between a pair that's declared separate, and no selector or power
  switch moves while it has an unmuted path to an output. The only other commands are questions.
- When a change is finished, no output has an unmuted path from a source that a standing request
  doesn't ask for, and no separate pair is joined.
- A request that's reported as waiting, held or pending has no unmuted path, and one that's reported
  as playing has one. A waiting one isn't due, and a held or pending one is. States are unknown just
  while a change is unfinished.
- A call that fails, with `Unmet` or `ChipError`, leaves the standing requests as they were. A
  refused one may still write to the chip, after a change of plug, a reset or a `ChipError`.
- When a change is finished, no route that's recorded as left out and since silent has an unmuted
  path. Keeping that record is only tested.
- Only `allow` lifts a separation, and only for the pair that it's given.

That the record matches the real chip is partly proved. Each write is encoded as CHIP.md says, the
chip's answers about its mutes and selectors go into the record whole, and once a write is known to
have failed, no other is sent until the chip has been read again. The rest is only tested:
discovering the nodes and wires, asking the right questions, recording power and volume, and
noticing a lost command or a reset.

**These are proved of single steps.** That the driver gives each step the right input, and acts on
all of its answer, is only tested. So is noticing each plug.
- *Planning a move.* If a change moves a route and ends none, nothing else comes between its mutes,
  selector moves and unmutes. This assumes that every node with an unmuted path to an output has
  power, as the driver always leaves it.
- *Planning any change.* A path that has power, and is the same before and after, is never muted.
  Its volume can still dip, even for the whole of another route's move. The mutes for a quieter
  headset come before the plan, and aren't part of it.
- *Searching.* A search ends. After one look at each route, it tries no more routes and wires than
  it has steps, for the essential requests, the others, their rivals and naming a conflict together.
  Putting a playing route back on its own path isn't counted, since there's no choice to try. After
  a link failure a call may search more than once, and each search takes what it tries out of the
  call's `max_steps`.
- *Identifying a plug.* A plug is identified just when both of its resistances are in a model's
  ranges. If several models match, it's taken for the one that's played most quietly.
- *Picking the requests that are due.* These are just the ones whose ends are wired in or on a known
  headset, and a fallback only while its contact is vacant. Each keeps its priority, and is turned
  down by its own attenuation plus its earphone's.

**Some rules are checked at run time.** Each write is also checked for a leak or a click before it's
sent, and each finished change for a leak. Those checks would panic, and are proved never to fail.

After a call that has measured a plug and hasn't failed with `ChipError`, the record has no unmuted
path for a fallback whose contact isn't vacant. It's proved that every such call checks this, for
every such fallback. That check would panic, and it's only tested that it never does.

The rest of the driver isn't proved free of panics either: its indexes and sums are guarded, and the
code that spreads volume panics if its amplifiers turn out not to balance.

**These are only tested,** against the simulated chip, and a search that tries every setting of
small chips:
- The search finds a valid routing whenever there is one, unless its budget runs out, and every
  route in it plays.
- Essential requests that a newly opened driver meets with a tenth of the budget are met whatever is
  playing.
- Priorities decide which requests play, and a held one has the right reason and rival. However
  small the budget, one is held for a conflict only if no valid routing has it together with the
  playing requests ahead of it.
- A hard request leaves steps for the easy ones behind it. One that's playing as asked isn't given
  up if it can stay where it is, beside the routes as the call leaves them.
- A playing request is due and is heard at its volume, and a silent one is pending just when it
  should be.
- A route that's playing is muted only if it can't stay where it is beside those that play on, or
  the budget runs out before the search has found a way for it to stay.
- A change gets ready first just if it moves a route and ends none, and an amplifier is left until
  after the unmutes only if it would have made a route too loud.
- Volumes are exact, and nothing is louder midway through a change than at one of its ends.
- After an unmet request, the old routes that no plug has ended play on, and the request that's
  named has a part in the conflict. A fallback takes just the routes on its least shared wire with
  it.
- A conference of up to 16 people, on a chip with a mixer of all its sources for each, is met in any
  order and with any priorities, and someone who joins moves nobody.
- Once a playing headset is found swapped for a quieter one, its mute is the next write.
- After a link failure, no interrupt, declaration or refused list starts a route that a failed list
  added or left out. A route that's heard wins a tie, and isn't muted if it can stay. A call that's
  made again ends as it would have without the failure.
- A headset's routes end when it's pulled out or swapped, and no fallback starts beside a plug.
- The driver discovers the chip, and recovers from lost commands, timeouts and resets.

The random shifts in tests/ run on the sample chip and on 64-node chips, with the common headsets
and a program's own. They include faults, and plugs that are swapped partway through a call.

## Fine points
NOTES.md has the rules that must always hold, and the smaller ones that this page leaves out.

### Which requests play
Each call that routes takes the essential requests first, and then the others by priority. On a tie,
those playing at the volume now asked go first, then those playing at another, then the rest, each
in the list's order. After a failure, one that's heard goes ahead of one that isn't. A request plays
if some valid routing has it together with those ahead of it that play. That routing may also have
due requests that are behind it.

For a conflict, `hold.rival` is the request at which the held one stops fitting, going in order
through the playing ones ahead of it. It's none if the search's steps ran out before that was known.
In the same way, the request that `Unmet` names for a conflict has a part in it, unless the steps
ran out first.

### After a link failure
Whichever call comes next reads the chip again, and leaves each route that's heard on the path that
it's heard on, if it can. Later calls go by the old requests, so the routes that a failed list added
end. But a caller who has gone off the air mustn't come back unasked. Until a list succeeds, a route
that a failed list left out only plays on while it's still heard. Once it's silent, or would have to
move, it counts as not asked for.

### When a route moves
A change *moves* a route if its ends are joined both before and after, by different paths, and
*ends* one if they're only joined before. A change that moves a route and ends none gets ready
first. It turns on the new nodes and sets the amplifiers while the old path plays, so the route is
silent only for the mutes, selector moves and unmutes. On the sample chip, putting the caller on the
air silences the show for five writes. Any other change mutes first. Nodes that are no longer used
are always turned off last.

There's one exception. If turning an amplifier up early would make a route louder on its old path
than at either end of the change, that write comes just after the last unmute. Until then, the
routes through that amplifier play, but too quietly.

### When a headset is swapped
If a playing headset is swapped for one that's played more quietly, the first write mutes that
earphone, and its routes come back at their new volume. The rest of the change goes as if the
earphone had already been silent.

## Speed
bench/main.stet times 64-node chips, without the link's delays. On those, 16 routes take about
0.1 ms, and 441 routes about 2.5 ms. A conference of 16 takes under 1 ms. A search that uses up the
default budget takes about 25 ms. On 1,000 tangled chips whose requests can all be met, it gives up
on 3 from silence, and on 11 when a wholly different setup is playing. If every request has a
priority, it holds some as given up on 6 from silence. test/tangles.sh checks that those stay rare.
992 requests with priorities, most of them in conflict, take under 10 ms. Moving 899 routes at once
takes about 20 ms.

## Working on the package
Run `stet test --scripts` for the tests, and `stet prove` for the claims.

| Where | What's there |
|-|-|
| soundroute.stet | It has the public calls. Each one that uses the link inspects the board, plans a routing and settles the chip on it. |
| core/board.stet | It inspects the chip and its plugs, and settles it, with the writes that core/sequence.stet puts in order. |
| core/planner.stet | It decides which routing a call aims for. |
| core/backlog.stet | It holds all that a failed call leaves for later ones. |
| core/search.stet | It finds the paths. core/priorities.stet adds the routes with priorities, and core/blame.stet picks the one that `Unmet` names. |
| core/chip.stet | It sends each write, once core/safety.stet has checked it. |
| simulator.stet, station.stet | These are the simulated chip and the sample model. They share no logic with the driver. |
| tests/ | These tests use the driver as a program would. tests/support/ has the link that watches the chip, and their other helpers. |
| fixtures/ | These are the requests and chips that the tests share with the benchmark. |
