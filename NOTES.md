# Notes

## Open questions about the spec
- **Should a halt stop the steps of other machines too?** It holds back their `BREAK`s, but their steps
  still run. So if a pattern drives two machines and one halts, the other can knit past a break that it
  should have had, and a resend can't put that back. If the lost `BREAK` was to replace an earlier one, or
  to get a later one refused, the yarn breaks in another step. So rule 15 is kept for one machine only.
- **Should a repeat end a halt, as an accepted step does?** It doesn't. So if a pattern finishes despite a
  refused line such as `AT 3 STATUS s`, a resend holds back its `BREAK`s until it has a new step accepted,
  with the same risk to rule 15.
- **Should a `BREAK` run if it follows a broken pass that was mended by hand, and was never sent
  before?** It doesn't, unless the resent pattern has a `MEND` before it. A new machine would refuse it,
  and running it could break rule 15.

## Rules that must always hold
1. No loop goes missing. Each is on one needle, held by a later stitch, or dropped because I asked.
   The tail that fastens a loop off is a last stitch.
2. A pass is accepted or refused as a whole. A refused one leaves my machine as it was.
3. The beds never shift farther than the loops joining them can stretch.
4. I never have to fetch the carriage or a feeder myself, and no empty pass is wasted.
5. A yarn break doesn't change my fabric. Once it's mended, no needle is missed or worked twice.
6. Once I'm told that a pass is done, it stays done, even if the server crashes.
7. A pattern whose `NEW` is refused only ever changes fabric that its own earlier lines would have made.
8. I can send an unchanged numbered pattern again after a crash, and no step is missed or done twice.
   That's if it numbers its steps in order, once each. One that tries a number twice may be shut out.
9. Every loop is just one of secure, live and undone. Once it's secure or undone, it stays so.
10. What `INSPECT` says hangs from a needle is exactly what comes undone if I drop it, or is made
    secure if I fasten it.
11. Widening changes none of my fabric. `NEEDLES`, `COURSE`, `CHART` and `INSPECT` list just what they
    did before it.
12. A machine never gets narrower.
13. I can always delete a machine, and none of its fabric turns up in a later one of that name.
14. After a malformed `NEW`, my connection changes no machine that it hasn't since named in a
    well-formed one.
15. If a pattern numbers each step once and finishes on a new machine, it also finishes when it's resent
    after a crash, or after I correct the step that halted it. Its yarn breaks in no other steps.

## Other rules
- A yarn that breaks in a pass stops the machine at that very needle. The pass is still accepted or
  refused as a whole, before its first needle moves.
- A strand can span its yarn's stretch more than when it was laid, and one more needle width for each
  stitch since knitted on either end. That's exact, however far down the fabric the strand is.
- The carriage crosses the whole machine on every pass. It starts at the left. So does a newly
  threaded feeder, after column -8, which is left of every needle at any rack. A transfer or a drop
  goes from whichever side the carriage is on.
- Needles work in the order that the carriage reaches them, however they were listed. Of two that
  face each other, the front one counts as a little to the left.
- A feeder rests just past the last needle that it was given, even a skipped one. So a pass of skips
  moves a feeder's yarn out of a transfer's way.
- A float is measured from the needle that the feeder's latest loop hangs from, even in an earlier pass.
- A transfer or a drop may name an empty needle. No pass may name a needle twice.
- A dropped loop ladders, but only `CHART` and `INSPECT` show that. In `STATUS`, the loops that it held
  still count as held.
- All yarn that hung from a dropped or fastened needle goes slack, whichever feeder it came from, and
  no longer limits a shift or counts toward a float.
- A `FASTEN` may name needles on both beds, however far they are from its feeder. Each needs a loop.
- A `WIDEN` leaves the carriage at its side, and each feeder at its column. So a feeder that was past
  the last needle may then be left of the new ones.
- A pass's rack stays in place after it.
- A break stops the whole machine, and the mend ties the same yarn together again. A feeder has one
  planned break at most, which a later BREAK replaces and a CUT or FASTEN cancels. BREAK and MEND
  aren't steps.
- A chart has a row for each `FASTEN`, and each pass that has yarn or drops a loop, or two if it uses
  both needles of one number. Its columns are needle numbers, whatever the rack was.
- An undone cast-on, purl or decrease is drawn as `:` too. A skip in a ladder is still `=`.
- A decrease is a stitch that's knitted through two or more others, from either bed. A tuck counts as
  a stitch only if it was made on an empty needle.
- A name has up to 32 of a-z, 0-9 and -. Only the commands themselves may be in either case.
- A resent step that's only reworded differs, even in the case of its command. One that was first sent
  with no `AT` can be repeated with one. A malformed one gets `ERR syntax`, and shuts nothing out.
- A resent `NEW` has to give the width that the machine was made with, however it has been widened
  since. That's the width that `ERR other` names. A `WIDEN` is repeated like any other step, even one
  that was sent by hand.
- A `NEW` with an `AT` before it is malformed. After any malformed one, a machine that doesn't exist gets
  `ERR missing`, even if the connection was shut out of it.
- A well-formed `NEW` that's refused counts even if no machine has its name yet. Its connection gets
  `ERR missing` until another caller makes one, and is then compared with that. After its own `DELETE`,
  it's shut out of any machine that another caller makes. One that's shut out stays so until its next
  `NEW`, even if the machine is deleted.
- If another caller replaces the machine, a connection whose `NEW` was refused carries on only if the
  new one was made with the same width, and begins with all of its steps. Otherwise it's shut out at
  step 1.
- A connection that's silent for ten minutes is closed.
