# Notes

## Open questions
- **May an output carry a source that nobody asked for, if the pair isn't declared separate?** The
  spec doesn't say. It may not, since that's the safer reading. A declaration is then a standing
  lock, which also refuses a mistaken request.
- **Does "the existing routing stays" cover a headset that has just been pulled out or swapped?**
  It doesn't. Its own routes end with it, because they could send a private call, at the wrong
  volume, into whatever was plugged in next. Every other route stays.

## Rules that must always hold
1. A source and an output that I declared separate are never joined by an unmuted path, even midway
   through a change, and even if the link fails there.
2. Nobody hears a selector or a power switch move: each changes only while it's muted downstream.
3. If my routes can't all be had, the ones that were playing go on playing, and I'm told which
   request wasn't met.
4. Each output carries just the sources that I asked for, at the volume that I asked for, and a
   change never passes through anything louder than where it starts or ends.
5. Plugging in a headset doesn't interrupt other routes, unless they have to move to make room.
6. Nothing is played into a plug that wasn't identified as a headset.
7. The search for routes always stops within its budget.
