# Reviews

## 2027-01-09: a third review, where the second didn't look
I read the code, and tried the built server on these:
- Memory limits from 64 to 512 MB, filled with wide, narrow and cabled pieces, restarted and emptied.
- Data folders from two older builds, with 60 random machines, some stopped. They carried on just as
  new ones did. An older build refuses a folder whose fingerprints it would lose.
- A write that fails at a file size limit, and 100 callers charting one full machine at once.
- The longest line, other line endings and encodings, input after `QUIT`, and slow and silent callers.

I saw no lost step and no wrong fabric. I didn't retry the second review's bugs, and the code hasn't
changed since.

### Bugs, of which the first is fixed
The second is among README.md's limits, though such a machine can now be deleted.

"A piece of w by r" is `NEW m w; THREAD m 1 red; PASS m right 1 tuck f1-w`, and then passes that knit
`f1-w` to and fro, until it has r rows. Each case begins with an empty data folder.

1. **Under a memory limit, a long piece can't be deleted, so a full server can stay full.** Start it
   with `STET_MEMORY=64M`. Send a piece of 200 by 4,999, which gets `ERR down` at about step 2,500. Then
   send `DELETE m` on a new connection.
   - Right: `OK`, and steps work again. README.md says that steps get `ERR down` "until a machine is
     deleted", and gives no other way out.
   - Seen: the connection is reset with no reply, and `m` is still there. It's the only machine, and
     every new pattern gets `ERR down`. Restarting doesn't help, unless the limit is raised.
   - The server needn't be full. With 128 MB, a piece of 50 by 19,999 uses 17 MB, and every step is
     accepted. Its `DELETE` is reset each time, so its name can't be used to start over.
   - With 200 MB filled by ten machines of 50 needles, none could be deleted. With 512 MB filled by
     other pieces, one of 8 by 19,999 couldn't be. Plain pieces of up to 1,000 rows could, each
     time that I tried.
2. **When memory is short, a cabled machine's commands get no reply, even `MEND` and `STATUS`.** Start
   it with `STET_MEMORY=128M`. On `c`, knit 600 rows of 480 needles with a stretch of 8. On every other
   row cross two stitches over two, starting at f5 and f7 by turns. Send `BREAK c 1`, and knit both beds
   of a 500-needle machine until it gets `ERR down`. Then send `MEND c`.
   - Right: `OK step 1502`, as a small machine's `MEND` gets `OK` then, or else the `ERR down` that
     README.md gives for a lack of memory.
   - Seen: the connection is reset with no reply. It works once the other machine is deleted. In a run
     where `c` had broken in a pass, and the server was restarted before it was filled, `STATUS c`,
     `NEEDLES c`, `INSPECT c` and `DELETE c` were reset too. With 64 MB, the cables alone are reset at
     about step 1,400, and never get `ERR down`.

### For the owner to decide
- **Sending ahead has a time limit, as well as README.md's 16 MB.** A caller sent a 1,000-needle pass and
  its `COURSE` eight times a second, and read nothing. It was reset after 62 s and about 25 KB, with its
  machine at step 19. That's the server library's way with a caller that leaves a reply waiting.
- **A line that's unfinished for 30 s closes the connection, with no reply.** README.md's bash recipe
  never closes its sending side, so a last line with no ending would go that way, with no `ERR syntax`.
  NOTES.md gives only the ten minutes of silence, which did hold.
- **A pattern that halts at a `BREAK` with no count can't be mended by hand and resent.** Send
  `NEW s 5; AT 1 THREAD s 1 moss; AT 2 PASS s right 1 tuck f1-5; BREAK s 1; AT 3 PASS s left 1 knit f1-5`,
  then `MEND s`, and then the pattern again. The yarn breaks again each time, and step 3 never runs.
  README.md says that such a `BREAK` does run, but also that a halted pattern can be sent again.

## 2027-01-09: a second review, after `FASTEN`, `INSPECT` and `WIDEN`
I read all of the code and its claims, and tried the built server on these:
- About 135,000 random steps, with breaks and kills, against a model of my own that keeps every loop
  and strand. Each reply, `NEEDLES`, `CHART` and `INSPECT` agreed with it.
- Odd numbers, text and step ranges, names that begin alike, HTTP, and 1,000 machines.
- A pattern with breaks and widenings, sent by one to six callers through 40 kills and shutdowns.
- Full-size colorwork, cables and a bind-off, two memory limits, a second server on one folder, a
  folder behind a link, and a log that was cut short.

### Bugs, all fixed
Semicolons separate lines, and each sending has a new connection. "The start for s" is
`NEW s 5; AT 1 THREAD s 1 moss; AT 2 PASS s right 1 tuck f1-5`.

1. **A pattern with a slip in its `NEW` can drop someone else's loops.** Send the start for s. Then send
   `NEW 5 s; AT 1 THREAD s 1 red; AT 2 PASS s right 1 tuck f1-2; AT 3 DROP s f1-2`.
   - Right: the `DROP` is refused. This pattern's `NEW` was refused, and its lines didn't make that
     fabric (NOTES.md, rule 7). With `NEW s five`, it is refused.
   - Seen: `ERR syntax`, `ERR place` twice, and `OK step 3 empty-passes 0`. Two moss loops are undone.
     `NEW S 5` and `NEW s5` do the same.
2. **A pattern that has halted still runs its later `BREAK`, so the yarn breaks in the wrong step.** Send
   the start for u, and `AT 3 PASS u left 1 knit f1-6; BREAK u 1 2; AT 4 PASS u right 1 knit f1-5;
   MEND u; AT 5 PASS u left 1 knit f1-5`. Step 3 gets `ERR needle`. Correct `f1-6` to `f1-5`, and send
   it all again.
   - Right: the yarn breaks in step 4, and the pattern ends at step 5, as it does on a new machine.
     README.md says that a numbered pattern halts at its first refused step, and can be sent again.
   - Seen: the first sending's `BREAK` gets `OK`. The second gets `BROKE step 3`, where no break was
     planned. Steps 4 and 5 are refused, and the machine ends at step 3.
3. **A chart of four stitches gets `ERR busy` from a server with memory to spare.** Start it with
   `STET_MEMORY=64M`. Send `NEW c 500; THREAD c 1 red; PASS c right 1 tuck f1-4`, 19,000 passes that
   knit `f1-4` to and fro, and `CHART c 2 2`.
   - Right: `oooo  2 > red` and its ruler, which come at once if the machine is made with `NEW c 4`.
     README.md allows `ERR busy` only for a large chart, and the server was using 10 MB.
   - Seen: 30 s of silence, `ERR busy` and a closed connection. Under 200 MB, once steps got `ERR down`,
     a chart of one step of a full machine did the same, so it couldn't be fetched in pieces either.
4. **An unchanged pattern can fail to finish after a crash, if one of its `BREAK`s was refused.** Take
   the start for t, and `BREAK t 1 2; AT 3 PASS t left 1 knit f1-5; BREAK t 1 3; MEND t;
   AT 4 PASS t right 1 knit f1-5; AT 5 PASS t left 1 knit f1-5`. Send it as far as the `MEND`, kill and
   restart the server, and send all of it.
   - Right: it ends at step 5 (rule 8). With no crash it does, and its second `BREAK` gets `ERR stopped`.
   - Seen: that `BREAK` gets `OK`, step 4 gets `BROKE`, and step 5 gets `ERR stopped`, as it does when
     the pattern is sent a third time.

### For the owner to decide
- **A pattern whose `NEW` was accepted can still land on someone else's machine.** One caller sends
  `NEW w 5; AT 1 THREAD w 1 moss`, and another `DELETE w; NEW w 9; AT 1 THREAD w 1 red`. The first one's
  `AT 2 PASS w right 1 tuck f1-3` gets `OK`, and knits in red. README.md allows that, but it also
  advises beginning with `DELETE`, so two people who pick one name get no warning.
- **Tight cables take five times as long as README.md's example.** Crossing one stitch over one on every
  row, 600 rows on 480 needles took about 250 s and wrote 5.3 GB. Two over two on every other row took
  85 s and wrote 1.4 GB. A million stitches of random two-color work took 21 s, or 37 s on both beds.
- **A log that's cut short after a kill loses confirmed steps with little warning.** With half of it
  gone, a machine went from step 102 to 50, and the server only logged that it had removed 28 bytes.
  After a clean shutdown it refuses to start. That's the store library's way.

## 2027-01-09: an independent review
I read all of the code and its claims, and tried the built server on these:
- The edge of each rule, negative racks, odd numbers and text, cut-off lines and HTTP.
- Both quotas, the largest charts, long lace and cable patterns, and a memory limit.
- Eight callers sending one numbered pattern through a kill and a shutdown, a log that was cut short,
  a second server on one folder, and the fixed build on the old build's data.

### Bugs, all fixed
1. **Charts missed some decreases and invented others.** After `tuck f1-3 b1-2` and `TRANSFER b1-2`,
   `knit f1-3` takes five stitches to three, so its row is `^^|`. It was `|||`. A moved stitch that was
   tucked and then knitted was drawn as `^`.
2. **A new feeder got the wrong number of empty passes at a negative rack.** It starts at the left, so
   a first `PASS s rack -1 right 1 tuck b1-2 f1-2` needs none. The reply said 2. A leftward pass on b1
   alone needs 2, and got none.
3. **A long pattern hung if it was sent as the README shows.** With 4,000 passes and a `COURSE` after
   each (8 MB), the server stopped at step 78, and reset the connection a minute later.
4. **Lace got slower with each row.** 600 rows of eyelets on 480 needles took 34 s and wrote 1 GB. They
   now take 2 s.

The proofs also let a saved course differ from the pass that was worked. The code was right, and
that's now proved.

### For the owner to decide
- **A pattern can land on someone else's machine.** If `s` is at step 2 of one pattern, another that
  begins `NEW s 20` has that line and its first two steps refused, and its `AT 3 DROP s f1-2` accepted.
  That's also what lets a pattern be sent again. A token from `NEW` could tell the two apart.
- **A resent pattern runs its `BREAK` lines again,** so the yarn breaks at a later step. The fabric is
  the same. `AT` could be allowed on `BREAK`.
- **Cables that travel across a wide bed are slow.** 600 rows of basket weave on 480 needles take about
  50 s and write 1.4 GB, and each step holds up other callers for up to 80 ms. Every strand is tracked
  until it's 500 needle widths slack. Forgetting those that are many rows down would cure it, but would
  loosen the stretch rule. Indexing them by needle would cure most of it, with a new saved layout.
- **Memory runs out before the quotas do,** and one caller can use it all. With a limit of 200 MB, the
  second full machine got `ERR down`, and a large chart got `ERR busy`. `DELETE` still worked, and
  nothing was lost. Courses could be kept on disk.
- **A dropped loop doesn't ladder,** so the chart still shows the stitches below it as knitted.
- **A file's last line needs a line ending,** or it's ignored with no reply. A file that begins with a
  byte order mark gets `ERR unknown`.
