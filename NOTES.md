# Notes

## Open questions
- **Should a fallback stop when something is plugged in, if no valid routing is found?** It plays
  on, since the spec says that the existing routing stays. So a call can stay on the speaker, beside
  a plug, until the unmet request is dealt with, even if that request is another screener's. The
  other choice is to end the fallback, and leave the call unheard.

## Rules that must always hold
1. A source and an output that I declared separate are never joined by an unmuted path, even midway
   through a change, and even if the link fails there.
2. Nobody hears a selector or a power switch move: each changes only while it's muted downstream.
3. If my routes can't all be had, the ones that were playing go on playing, and I'm told which
   request wasn't met.
4. Each output carries just the sources that I asked for, at the volume that I asked for, and a
   change never passes through anything louder than where it starts or ends.
5. Plugging in a headset doesn't interrupt other routes, unless they have to move to make room.
6. Nothing is routed to or from a plug that wasn't identified as a headset.
7. The search for routes always stops within its budget.

## Other rules
- An output never carries a source that nobody asked for, even if the pair isn't declared separate.
  A declaration is a standing lock, which also refuses a mistaken request.
- A pair can't be declared separate while a standing request joins it, even one that's waiting for
  a headset. The refusal names the request, and the declaration isn't in force until that's
  withdrawn and the declaration is made again.
- When a headset is pulled out or swapped, its own routes end, even if no valid routing is found.
  They could send a private call, at the wrong volume, into whatever was plugged in next.
- The chip can't mute a socket by itself. Between a swap and the call that handles its interrupt,
  the new plug gets what the old one did, or what a call that's under way was setting up for it.
- One unmet request holds up the others. Each interrupt reports it again, and starts no other route,
  until there's room or the request is withdrawn. So while B's microphone doesn't fit, A hears
  nothing after swapping headsets, and the speaker doesn't take over if A unplugs.
- The request that's named as unmet is one that is new or has a new volume. It's only one that's
  playing as asked if it can't go on without a route that was withdrawn, or the budget is too small
  to place the playing routes again.
- A fallback never starts while a plug is in its socket, even an unidentified one, so a private call
  doesn't go to the speaker. That goes for restoring it after a reset too. If it shares every one of
  its wires, a route that isn't playing either is held back with it, until the requests are met.
- Headphones without a microphone leave the microphone's fallback playing.
- Two requests can't have the same source and output, even if only one would play at a time.
- A route that's playing may dip for a few writes, if a new route needs volume moved off an
  amplifier that they share. A route that has to move is silent while its new path is set up.
- Nodes that no route uses are muted and turned off.
- A lost command is sent up to three times in all.
- A step of the search's budget is one route or one wire that's tried. Half of the steps go to the
  requests in their given order, with the playing ones first, and the rest to other orders.
- If a routing moves several playing routes, the steps that are left go to keeping each one that can
  stay. If those run out, that routing is used as it is. Unless another order had to be tried,
  routes whose volume isn't changing have first call on staying, and then earlier requests.
