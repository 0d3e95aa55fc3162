# Notes

## Rules that must always hold
1. No loop goes missing. Each is on one needle, held by a later stitch, or dropped because I asked.
   The tail that fastens a loop off is a last stitch.
2. A pass is accepted or refused as a whole, even if its yarn breaks partway. A refused one leaves my
   machine as it was.
3. The beds never shift farther than the loops joining them can stretch.
4. I never have to fetch the carriage or a feeder myself, and no empty pass is wasted.
5. A yarn break doesn't change my fabric. Once it's mended, no needle is missed or worked twice.
6. Once I'm told that a pass is done, it stays done, even if the server crashes.
7. A pattern whose `NEW` is refused only ever changes fabric that its own earlier lines would have made.
   If the `NEW` was malformed, it changes no machine that it hasn't since named in a well-formed one.
8. If my pattern numbers its steps in order, once each, I can send it again after a crash, and no step
   is missed or done twice. If it also drives just one machine, and finishes on a new one with no `AT`
   line refused, then it finishes when it's resent, after a crash or after I correct the step that
   halted it. Its yarn then breaks in no other steps than it would on a new machine.
9. Every loop is just one of secure, live and undone. Once it's secure or undone, it stays so.
10. What `INSPECT` says hangs from a needle is exactly what comes undone if I drop it, or is made
    secure if I fasten it.
11. A machine never gets narrower, and widening it changes none of my fabric. `NEEDLES`, `COURSE`,
    `CHART` and `INSPECT` list just what they did before.
12. I can always delete a machine, and none of its fabric turns up in a later one of that name.

## Other rules
### Knitting
- The carriage crosses the whole machine on every pass. It starts at the left, and a newly threaded
  feeder starts after column -8. A transfer or a drop goes from whichever side the carriage is on.
- Needles work in the order that the carriage reaches them, however they were listed. Of two that
  face each other, the front one counts as a little to the left.
- A feeder rests just past the last needle that it was given, even a skipped one. So a pass of skips
  moves a feeder's yarn out of a transfer's way.
- A float is measured from the needle that the feeder's latest loop hangs from, even in an earlier pass.
  There's none if that needle has since been dropped, or fastened with any feeder's yarn.
- A transfer or a drop may name an empty needle. No pass may name a needle twice.
- A `FASTEN` may name needles on both beds, however far they are from its feeder.
- A pass's rack stays in place after it.
- A feeder has one planned break at most, which a later `BREAK` replaces and a `CUT` or `FASTEN`
  cancels. A mend ties the same yarn together again.

### Charts
- A chart has a row for each `FASTEN`, and each pass that has yarn or drops a loop, or two if it uses
  both needles of one number. Its columns are needle numbers, whatever the rack was.
- A decrease is a stitch that's knitted through two or more others, from either bed. A tuck counts as
  a stitch only if it was made on an empty needle.

### Connections
- A name has up to 32 of a-z, 0-9 and -. Only the commands themselves may be in either case.
- A connection that's silent for ten minutes is closed.
- A resent step that's only reworded differs, even in the case of its command. One that was first sent
  with no `AT` can be repeated with one. A malformed one gets `ERR syntax`, and shuts nothing out.
- A `NEW` with an `AT` before it is malformed. After any malformed one, a machine that doesn't exist gets
  `ERR missing`, even if the connection was shut out of it.
- A well-formed `NEW` that's refused counts even if no machine has its name yet. Its connection gets
  `ERR missing` until another caller makes one, and is then compared with that. After its own `DELETE`,
  it's shut out of any machine that another caller makes. One that's shut out stays so until its next
  `NEW`, even if the machine is deleted.
- If another caller replaces the machine, a connection whose `NEW` was refused carries on only if the
  new one was made with the same width, and begins with all of its steps. Otherwise it's shut out at
  step 1.
