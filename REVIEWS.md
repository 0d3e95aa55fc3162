# Reviews

## 2027-01-09: an independent review
I read all of the code and its claims, and tried the built server on these:
- The edge of each rule, negative racks, odd numbers and text, cut-off lines and HTTP.
- Both quotas, the largest charts, long lace and cable patterns, and a memory limit.
- Eight callers sending one numbered pattern through a kill and a shutdown, a log that was cut short,
  a second server on one folder, and the fixed build on the old build's data.

### Bugs, all fixed
1. **Charts missed some decreases and invented others.** After `tuck f1-3 b1-2` and `TRANSFER b1-2`,
   `knit f1-3` takes five stitches to three, so its row is `^^|`. It was `|||`. A moved stitch that was
   tucked and then knitted was drawn as `^`.
2. **A new feeder got the wrong number of empty passes at a negative rack.** It starts at the left, so
   a first `PASS s rack -1 right 1 tuck b1-2 f1-2` needs none. The reply said 2. A leftward pass on b1
   alone needs 2, and got none.
3. **A long pattern hung if it was sent as the README shows.** With 4,000 passes and a `COURSE` after
   each (8 MB), the server stopped at step 78, and reset the connection a minute later.
4. **Lace got slower with each row.** 600 rows of eyelets on 480 needles took 34 s and wrote 1 GB. They
   now take 2 s.

The proofs also let a saved course differ from the pass that was worked. The code was right, and
that's now proved.

### For the owner to decide
- **A pattern can land on someone else's machine.** If `s` is at step 2 of one pattern, another that
  begins `NEW s 20` has that line and its first two steps refused, and its `AT 3 DROP s f1-2` accepted.
  That's also what lets a pattern be sent again. A token from `NEW` could tell the two apart.
- **A resent pattern runs its `BREAK` lines again,** so the yarn breaks at a later step. The fabric is
  the same. `AT` could be allowed on `BREAK`.
- **Cables that travel across a wide bed are slow.** 600 rows of basket weave on 480 needles take about
  50 s and write 1.4 GB, and each step holds up other callers for up to 80 ms. Every strand is tracked
  until it's 500 needle widths slack. Forgetting those that are many rows down would cure it, but would
  loosen the stretch rule. Indexing them by needle would cure most of it, with a new saved layout.
- **Memory runs out before the quotas do,** and one caller can use it all. With a limit of 200 MB, the
  second full machine got `ERR down`, and a large chart got `ERR busy`. `DELETE` still worked, and
  nothing was lost. Courses could be kept on disk.
- **A dropped loop doesn't ladder,** so the chart still shows the stitches below it as knitted.
- **A file's last line needs a line ending,** or it's ignored with no reply. A file that begins with a
  byte order mark gets `ERR unknown`.
