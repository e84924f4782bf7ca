# Reviews

## 2027-01-09, at c499f42
One bug, and six things for the owner to decide. I saw no leak between separate pairs, no click and
no panic. Unless it says otherwise, each input is on the sample chip with the default options, and
volumes are dB of attenuation.

### What I tried
All of it went through a caller that isn't committed, which added the package as README.md says.
- 370,000 calls on the sample chip and small random ones, against a search of my own that tries
  every path: which requests play, ties, rivals, volumes, needless moves and the order of writes.
- 9 million calls with lost commands, lost answers, resets, plugs and declarations, at budgets from
  0 to 2^56: separation, fallbacks, states, loudness and power.
- 115,000 tangled chips of 30 to 64 nodes, with lists built from a known setting. I withdrew an
  output or two and asked for them again 577,000 times, where nothing had to move.
- Lists of 441 to 992 requests with up to 400 volumes off by one. The slowest call took 36 ms.
- Single changes beside the build before the last ticket (1337884), and a link that really waits.

### Bug
**After a link failure, a refused list can put the caller on the air, or take the show off it.**

1. Plug an office headset into A. Request, all essential and at 0, the program to the studio,
   microphone A to the line and microphone B to the line.
2. Request those and the caller to the studio at 6, while the link loses every command after the
   first write. That fails with `ChipError`. The studio has the show, and not the caller.
3. The link works again, and B plugs in an office headset. The screener has thought better of the
   call, so request the list of step 1 again.

The right answer is `Unmet` for B's microphone, with the studio as it was. SPEC.md says "If no valid
routing is found, the existing one stays", and this list doesn't ask for the caller.

The call does fail with `Unmet`. But first it makes seven writes, which silence the show for five
and **start the caller in the studio at 6**. The caller stays there through the next interrupt, and
`keep_separate(caller, studio)` is refused.

The same thing can end a route, against rule 3 of NOTES.md. Request the program to the studio.
Replace that with the caller to the speaker, while the link loses every write, so that the chip
doesn't change. Then request the program to the studio and the desk microphone to the speaker. That
fails as `no_path`, and yet **the show is muted and turned off**, and the caller starts on the
speaker. The show was playing, and the refused list asks for it.

A comment on `Driver` says that a failed call's requests "may or may not have been accepted". But
neither README.md nor NOTES.md says that a refused list may carry them out.

### For the owner to decide
README.md, NOTES.md or the ticket allows each of these, or leaves it open. Each could hurt a user.

1. **Earbuds can now stay too loud for longer after a swap.** With studio headphones in A, request
   the caller and microphone A to earphone A, both at 0. Swap in earbuds, which need 18, and handle
   the interrupt. The caller's route moves, so it plays on while the change gets ready: at 0, 0, 0,
   5, 5, 5 and 16, write by write, and only then is it muted. Before the last ticket the first write
   muted it. If the link fails after two writes, it stays at 0. Should a swap count as ending a
   route?
2. **The show can now dip for the whole of another route's move.** Request the program to the line
   at 24 and to the studio at 12. Add the program to the speaker at 0. The studio's route doesn't
   move, but it's 12 dB too quiet for seven writes, or up to 0.7 s. Before the last ticket that was
   one write, which is the "brief dip" that was accepted.
3. **A route that moves can come back far too quiet.** This is the open question in NOTES.md.
   Request the program to the studio at 24, and add the program to the speaker at 0. The show comes
   back at 40 for two writes. Nor is the wait always forced by rule 4. When the caller joins a show
   at 6, both volumes can be had with the show's amplifiers left as they are, and yet the show comes
   back at 7.
4. **A list that only withdraws a route can be refused.** With studio headphones in A, request the
   caller and the program to each of the speaker, earphone A and the studio, all essential and at 6.
   Withdraw the program from the studio. That fails as a conflict, and the program stays on the air,
   since the caller's only ways there are the two shared mixers.
5. **At the default budget, a playing route with a priority can be dropped though everything fits.**
   That happened in 2 of the 577,000 changes on tangled chips, where a new request took its path and
   it was then held as given up. In 8 more a new request was given up, and in 37 playing routes were
   moved. A budget of 5 million kept both of the dropped routes.
6. **The link's time limit has no slack.** CHIP.md lets an answer take 100 ms, which is also the
   whole limit on `Link.exchange`. With a link that sleeps 99 ms a request works. At 99.9 ms it
   fails with "the chip didn't answer 3 times in a row".

## 2027-01-09, second review, at a353d2a
Two more bugs, and seven more things for the owner to decide. The code hasn't changed since the
review above, so its findings still stand. I saw no leak between separate pairs, no click and no
panic. Inputs are given as they are there.

### What I tried
I used a caller that isn't committed, and looked where the first review hadn't.
- Taking back a call that failed with `ChipError`, by hand and with 24,000 random pairs of lists.
- Which request `Unmet` names when several volumes change at once. On the sample chip it had a part
  in the conflict in all of 400,000 refusals. Bug 2 needed a chip of my own.
- Regular chips of up to 64 nodes, whose mixers are all alike, with 10,400 lists built from a known
  answer. I varied their order and budget, and plugged in up to 12 headsets one at a time.
- Both edges of every common headset's ranges, malformed requests, a chip of one node, and paths of
  up to 64 nodes in tasks. All were right.
- The gaps that README.md and NOTES.md name for plugs, fallbacks and link failures.

### Bugs
**1. After a link failure, asking for just what's already playing puts dead air in the show.**

1. Request the program to the studio at 0.
2. Add the caller to the studio at 6, while the link loses every write. That fails with `ChipError`,
   and the chip hasn't changed.
3. The link works again. Request just the program to the studio at 0, as in step 1.

The right answer is no writes, since the chip already plays exactly that list. README.md says "A
route that's playing is muted only if it can't stay where it is", and the budget wasn't short.

The call succeeds, but it moves the show onto mixer 6, and **the studio is silent for four writes**.
Of 24,262 random changes that failed like this and were taken back, 3,146 muted something. With no
failed call in between, asking for the same list again never wrote anything.

Plugs do it too, against rule 5 of NOTES.md. Request the show, and microphone A to the studio at 6
with priority 5. Plug an office headset into A, and let the link lose every write of that interrupt.
Pull the headset out, and handle that interrupt. The show has the same four writes of silence.

Unlike the first review's bug, no list is refused here, so a cure for that one may leave this.

**2. When two volumes change at once, `Unmet` can name the one that fits.**

Take a chip of nine nodes. Nodes 0 and 1 are playbacks, and 2 is a selector of 1 alone. Only those
three have amplifiers, each with a range of 12. Node 3 is a mixer of 0 and 1, 4 is a mixer of 0 and
2, and 5 is a selector of 3 and 4. Nodes 6 and 7 are line outs from 3, and 8 is a line out from 5.

1. Request, all essential and at 0, in this order: 0 to 8, 0 to 7, 0 to 6, 1 to 6, 1 to 8, 1 to 7.
2. Request the same list, but with 1 to 8 and 1 to 7 both at 6.

The right answer is `Unmet` for 1 to 7. It can't be quieter than 1 to 6, since the two share every
amplifier. SPEC.md says "the unmet request is named", and README.md that it's "the right request".

The call **names 1 to 8**, which has no part in the conflict. The list is met if only that volume
changes. It's still refused if that one is put back, or if output 8 is withdrawn altogether. The
wrong one was named in 541 of 2,000 random orders of the list.

### For the owner to decide
README.md or NOTES.md allows each of these, or leaves it open. Each could hurt a user.

1. **Plugging in a headset can take the show off the air until someone steps in.** Request, all
   essential and at 0, the program and the desk microphone to both the studio and the line, and
   microphone A to the studio. Make the desk's route to the studio a fallback for microphone A. Plug
   an office headset into A. That's `Unmet`, and the studio goes wholly silent, since it shares the
   fallback's wires. The next interrupt leaves it so, though the show has a free path of its own.
   Should a route that goes silent with a fallback be moved to another path?
2. **An everyday list, where each of eight people hears the other seven, is given up on.** Take 8
   playbacks, 8 mixers of all of them, and 8 line outs that each have a selector of all the mixers.
   Request each source to every output but its own, at 0. Listed output by output, that's met within
   1,000 steps. Listed source by source, it fails as `gave_up` at the default budget, and is met at
   100,000. With 10 people and priorities, 12 of the 90 requests are held, even if all were playing.
   With 12 headsets and a playback, the last one to plug in takes the first one's mixer though
   another is free, and silences that listener for 26 writes. README.md has giving up as rare, and
   doesn't say that the order of a list matters this much.
3. **After a link failure, a private call plays into an unknown plug for much longer.** Request the
   caller to earphone A, with an office headset there, and swap in a line cable. The interrupt's
   third command mutes it. But if the call before failed with `ChipError`, even without a write, the
   mute is the 35th command, after the whole chip has been read. That's up to 3.5 s, and not 0.3.
4. **`keep_separate` can put the caller on the air.** Do steps 1 and 2 of bug 1, and then declare
   microphone A separate from the studio. That succeeds, silences the show for five writes and
   starts the caller in the studio. README.md says only that making that call again finishes it.
   Yet if a withdrawal of the caller fails before its first answer, it's forgotten, and the next
   interrupt leaves the caller on the air. `ChipError` doesn't say which of the two has happened.
5. **A failed call can take the line from the screener who's talking.** With office headsets in both
   sockets, request microphones A and B to the line, both with priority 5, so that A plays. Request
   just B, while the link loses every write. Then request both again. A has been heard all along,
   but loses the tie, and is cut off for B.
6. **One unmet request can leave the caller unheard, or stuck on the air.** Request, all essential,
   the caller to earphone A with a fallback to the speaker, and the desk microphone and microphone B
   to the line. With an office headset in A, plug one into B, which is `Unmet`. When A pulls out,
   the fallback doesn't start, though it doesn't compete with B. In the same way, a list that only
   takes the caller off the air is refused if a headset that doesn't fit has just been plugged in.
7. **A cable to a 600 ohm line input is taken for studio headphones.** That's a common value in
   broadcast equipment. With the default models, a plug that measures 600 and 0 ohms gets the caller
   at full volume. Some headphones measure the same, so only a narrower default could refuse it.
