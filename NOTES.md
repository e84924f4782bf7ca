# Notes

## Rules that must always hold
1. A source and an output that I declared separate are never joined by an unmuted path, even midway
   through a change, and even if the link fails there.
2. Nobody hears a selector or a power switch move: each changes only while it's muted downstream.
3. If my essential routes can't all be had, the routes that were playing go on playing, apart from
   those that a change of plug ends, and I'm told which request wasn't met.
4. Each output carries just the sources that I asked for, whether or not the others are declared
   separate from it. When a call ends, a playing request is heard at the volume that I asked for,
   and a waiting, held or pending one isn't heard at all.
5. A change never passes through anything louder than where it starts or ends.
6. Nothing is routed to or from a plug that wasn't identified as a headset.
7. After any call that has measured a plug and hasn't failed with `ChipError`, no fallback plays for
   a contact that isn't vacant. That's so for an unidentified plug too, after a reset, and if no
   valid routing is found.
8. Once a call has found a playing headset swapped for a quieter one, only mutes are written until
   that earphone is silent. Rules 9 and 10 are about the rest of the change, which goes as if that
   earphone had been silent already.
9. Even after a link failure, a route that's heard is muted only if it ends or moves. It moves only
   if it has to or the budget runs out, and never just because another is held. So plugging in a
   headset doesn't interrupt other routes, unless they have to make room, are held for a request
   that's ahead of them, or go silent with a fallback whose wires are all shared.
10. In a change that moves a route and ends none, the only writes while that route is silent are
    mutes, selector moves and unmutes.
11. A call's searching always stops within its one budget.
12. A list whose essential requests a newly opened driver meets with a tenth of my budget has them
    met whatever is playing.
13. A request is held for a conflict only if no valid routing has it together with the playing
    requests that are ahead of it.
14. Until a list succeeds, no interrupt, declaration or refused list starts a route that a failed
    list added or left out.

## Other rules

### Requests and declarations
- Two requests can't have the same source and output, even if only one would play at a time.
- A pair can't be declared separate while its request stands, even if that's waiting or held, or a
  failed list left it out and it's silent. The refusal names the request. The declaration isn't in
  force until a list without that request succeeds, and the declaration is made again.
- Essential requests are also met if they only fit together with some that have priorities. Their
  search allows for that, so adding one with a priority can change whether a very hard list is met.
- The request that the search names as unmet is an essential one that is new or has a new volume.
  It's only one that's playing as asked if it can't go on without a route that was withdrawn or that
  has a priority and a new volume, or the budget is too small to place the playing routes again.
- A request has a part in a conflict if some of the others fit together, and don't with it. If
  several new volumes have a part, the one that's named is one whose old volume would let the list
  be met, if there is one.
- The routings that are tried for a conflict's rival may include any due request, even a held one.
  If two held requests could share a mixer but for a third route, that route is the rival of both.
- A route counts as playing in a tie if its ends are joined on the chip, whatever its request was
  called. Next come those of the last routing that a `ChipError` or a reset has kept silent.

### Plugs and fallbacks
- A headset is quieter if its attenuation is more than that of the last known headset in its socket,
  even if a call that failed found the socket empty in between.
- A change of plug in any socket turns every held request that's still due into a pending one, until
  a call routes the list. A plug that's replaced by the same model between two calls isn't a change.
- A fallback goes by its contact alone. So it stays silent while the headset's own route is held,
  and headphones without a microphone leave the microphone's fallback playing.
- If a fallback has to take other routes with it and its least shared wires tie, it loses the one
  nearest its output. If it isn't playing, as after a change that was cut short, it loses one that
  isn't in use yet, so the routes that are held back with it aren't playing either. Several
  fallbacks end in the order of their requests, and a route that has gone silent with one doesn't
  count for the next.

### Link failures
- A lost command is sent up to three times in all.
- A list that fails with `ChipError` counts as failed even if no command of it arrived, or it was
  about to be refused. Its routing doesn't become the last routing.
- A route that a failed list left out also ends if its headset is swapped, and is `pending` rather
  than held. If a later list starts it and fails too, the next call ends it again.
- A failed interrupt isn't dropped as a failed list is. Its routing becomes the last routing, and a
  later call finishes it, even a refused list or a declaration. So such a call can start that
  headset's routes, and end one that they displace, which rule 3 counts as ended by the plug.
- After a `ChipError`, a refused list or a declaration goes on with the due routes that are heard or
  in the last routing. If they don't all fit, essential ones go first and then by priority. If that
  changes which play, the held requests become pending. It has the steps that its search left, and
  if those run out, a route may go back to its path in the last routing.
- `keep_separate` measures the sockets only after a `ChipError`. It leaves a new plug for its
  interrupt to route, unless the plug's fallback would take other routes with it. Then it routes the
  standing requests, if they can be met.
- A call that's made again after a `ChipError` goes on with the routing that it had found, unless a
  plug has changed.

### Paths and writes
- Outputs that want different sources try a free mixer with the same inputs before they share one,
  even if they only differ by a request that's then held.
- Whether a change moves or ends a route goes by what the chip has when the change begins. So a call
  that's made again after a `ChipError` doesn't move a route that the first one left muted, and a
  headset's route isn't ended by a swap if the new headset gets it too.
- A route that's playing may dip for a few writes, if a new route needs volume moved off an
  amplifier that they share. One that moves may dip just before its silence, and just after.
- Amplifiers that are set before the first mute go down first, and then up in signal order. One is
  left until after the last unmute just if turning it up in its turn would break rule 5.
- A node that's found unmuted without power is muted before it's turned on, even if a route moves.
  The driver never leaves one so.
- Nodes that no route uses are muted and turned off.

### The search's budget
- A step is one route or one wire that's tried. The essential requests may use them all. Four tenths
  go to their given order, with the playing ones first, and half to other orders. The last tenth,
  rounded down, goes to the search that a newly opened driver would make with it.
- Finding which request to name for a conflict takes up to three quarters of the steps that are
  left. It's a best guess if those run out.
- Requests with priorities share three quarters of the steps that the essential ones leave. Half of
  those are divided equally, and each request may also take half of what's spare, or the last one
  all of it. So one can be given up though the call ends with steps left. One that's playing as
  asked needs none to stay where it is.
- What's left then goes to keeping each playing route where it was, and last to naming rivals. If
  there's a conflict, a quarter of it is kept for rivals. If the steps run out, the routing is used
  as it is. Unless another order had to be tried, routes whose volume isn't changing have first call
  on staying, and then those that are ahead.
- Each call tries a given-up request again, so an interrupt that finds no plug changed may start it,
  and hold one that's behind it.
