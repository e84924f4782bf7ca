# Reviews

## 2027-01-09, at c499f42
One bug, and six things for the owner to decide. I saw no leak between separate pairs, no click and
no panic. Unless it says otherwise, each input is on the sample chip with the default options, and
volumes are dB of attenuation.

### What I tried
All of it went through a caller that isn't committed, which added the package as README.md says.
- 370,000 calls on the sample chip and small random ones, against a search of my own that tries
  every path: which requests play, ties, rivals, volumes, needless moves and the order of writes.
- 9 million calls with lost commands, lost answers, resets, plugs and declarations, at budgets from
  0 to 2^56: separation, fallbacks, states, loudness and power.
- 115,000 tangled chips of 30 to 64 nodes, with lists built from a known setting. I withdrew an
  output or two and asked for them again 577,000 times, where nothing had to move.
- Lists of 441 to 992 requests with up to 400 volumes off by one. The slowest call took 36 ms.
- Single changes beside the build before the last ticket (1337884), and a link that really waits.

### Bug
**After a link failure, a refused list can put the caller on the air, or take the show off it.**

1. Plug an office headset into A. Request, all essential and at 0, the program to the studio,
   microphone A to the line and microphone B to the line.
2. Request those and the caller to the studio at 6, while the link loses every command after the
   first write. That fails with `ChipError`. The studio has the show, and not the caller.
3. The link works again, and B plugs in an office headset. The screener has thought better of the
   call, so request the list of step 1 again.

The right answer is `Unmet` for B's microphone, with the studio as it was. SPEC.md says "If no valid
routing is found, the existing one stays", and this list doesn't ask for the caller.

The call does fail with `Unmet`. But first it makes seven writes, which silence the show for five
and **start the caller in the studio at 6**. The caller stays there through the next interrupt, and
`keep_separate(caller, studio)` is refused.

The same thing can end a route, against rule 3 of NOTES.md. Request the program to the studio.
Replace that with the caller to the speaker, while the link loses every write, so that the chip
doesn't change. Then request the program to the studio and the desk microphone to the speaker. That
fails as `no_path`, and yet **the show is muted and turned off**, and the caller starts on the
speaker. The show was playing, and the refused list asks for it.

A comment on `Driver` says that a failed call's requests "may or may not have been accepted". But
neither README.md nor NOTES.md says that a refused list may carry them out.

### For the owner to decide
README.md, NOTES.md or the ticket allows each of these, or leaves it open. Each could hurt a user.

1. **Earbuds can now stay too loud for longer after a swap.** With studio headphones in A, request
   the caller and microphone A to earphone A, both at 0. Swap in earbuds, which need 18, and handle
   the interrupt. The caller's route moves, so it plays on while the change gets ready: at 0, 0, 0,
   5, 5, 5 and 16, write by write, and only then is it muted. Before the last ticket the first write
   muted it. If the link fails after two writes, it stays at 0. Should a swap count as ending a
   route?
2. **The show can now dip for the whole of another route's move.** Request the program to the line
   at 24 and to the studio at 12. Add the program to the speaker at 0. The studio's route doesn't
   move, but it's 12 dB too quiet for seven writes, or up to 0.7 s. Before the last ticket that was
   one write, which is the "brief dip" that was accepted.
3. **A route that moves can come back far too quiet.** This is the open question in NOTES.md.
   Request the program to the studio at 24, and add the program to the speaker at 0. The show comes
   back at 40 for two writes. Nor is the wait always forced by rule 4. When the caller joins a show
   at 6, both volumes can be had with the show's amplifiers left as they are, and yet the show comes
   back at 7.
4. **A list that only withdraws a route can be refused.** With studio headphones in A, request the
   caller and the program to each of the speaker, earphone A and the studio, all essential and at 6.
   Withdraw the program from the studio. That fails as a conflict, and the program stays on the air,
   since the caller's only ways there are the two shared mixers.
5. **At the default budget, a playing route with a priority can be dropped though everything fits.**
   That happened in 2 of the 577,000 changes on tangled chips, where a new request took its path and
   it was then held as given up. In 8 more a new request was given up, and in 37 playing routes were
   moved. A budget of 5 million kept both of the dropped routes.
6. **The link's time limit has no slack.** CHIP.md lets an answer take 100 ms, which is also the
   whole limit on `Link.exchange`. With a link that sleeps 99 ms a request works. At 99.9 ms it
   fails with "the chip didn't answer 3 times in a row".
