# Flatbed

Flatbed is a server of simulated knitting machines, so that you can try a pattern before you risk good
wool. Each machine tracks every loop on two needle beds, and refuses a pass that would drop stitches,
snag yarn or overstretch it. You send it lines of text over TCP, and it can draw a chart of the fabric so
far.

## Knitting a pattern
Build the server and start it, from the top of this project. It keeps running until you press Ctrl-C, so
give it a terminal of its own.

    stet build
    tmp/main --listen 127.0.0.1:7070 --data data

It's ready when it prints `listening on 127.0.0.1:7070`. It saves its machines in the folder `data`. It
has no sign-in, so listen only where you trust the callers.

In a second terminal, in the same folder, run this in bash to knit [the sampler](patterns/sampler.txt):

    exec 3<> /dev/tcp/127.0.0.1/7070
    echo 'DELETE sampler' >&3; cat patterns/sampler.txt >&3; cat <&3

The `DELETE` lets you run this again. Without it, the machine from last time would still be there, and
every step would get `ERR other`. The first time, there's nothing to delete, so the first reply is
`ERR missing`. Each command of the pattern then gets `OK`, and the replies end with its chart:

    ||||-||||-||||  19 > moss
    |^o|-||||-|o^|  18 < moss
    ||||-||||-||||  14 > moss
    ||||-\\//-||||  13 < moss
    ||||-||||-||||  8 > moss
    ||||-||||-||||  7 < moss
    |-|-|-|-|-|-|-  4 > moss
    |-|-|-|-|-|-|-  3 < moss
    oooooooooooooo  2 > moss
    12345678901234  needles 1-14

A chart is seen from the front, and each row is labeled with its step, its direction and its yarn. A
`FASTEN` has no direction, so its label is like `9 fasten moss`.

    |  knit              -  purl (knit on the back bed)    ^  decrease     / \  stitch that has moved
    o  cast on, eyelet   u  tuck      =  skip              x  dropped      .    not worked
    *  fastened off      :  undone stitch or tuck, of any kind

## The protocol
A request is one line of words. Blank lines, and lines that begin with `#`, get no reply. Needles are
`f3` on the front bed and `b3` on the back. `f1-9` is a range, and `f1-9/2` is every other needle in it.
You may send up to 16 MB of requests before you read any reply. A UTF-8 byte order mark is skipped at
the very start of a connection. A last line with no line ending isn't run, since it may have been cut
short. It gets `ERR syntax` when you close your sending side, unless it's blank, a comment or `QUIT`.

These are the **steps** of a pattern. Each that's accepted gets the next number, as in
`OK step 7 empty-passes 1`, which also says how many empty passes were added before a pass.

| Step | What it does |
|-|-|
| `THREAD machine feeder yarn [stretch]` | Puts a yarn in feeder 1 to 8. It stretches by 0 to 16 needle widths, and by default 2. |
| `CUT machine feeder` | Takes the yarn out. |
| `RACK machine position` | Slides the back bed, from -8 (left) to 8 (right). At 1, b1 faces f2. |
| `PASS machine [rack position] left\|right feeder action needles ...` | Travels toward that side. The actions are `knit`, `tuck` and `skip`, each followed by its needles. Cast on with `tuck`. |
| `TRANSFER machine [rack position] needles ...` | Moves those needles' loops to the ones that face them. |
| `DROP machine [rack position] needles ...` | Drops their loops on purpose. |
| `FASTEN machine feeder needles ...` | Cuts that feeder's yarn, draws its tail through their loops, and takes them off. It's done by hand, so nothing else moves. Any yarn will do, even one that has knitted nothing. |
| `WIDEN machine needles` | Gives each bed that many needles in all, up to 500. The new ones are empty, and go on the right. It's done by hand, so nothing else moves, and it has no course or chart row. |

Put `AT n` before a step, and it's refused unless it would be step n. A numbered pattern *halts* at its
first refused step or yarn break, and can be [sent again](#sending-a-pattern-again) from the top.

The commands below aren't steps, and take no number.

| Command | What it does |
|-|-|
| `NEW machine needles`, `DELETE machine` | Makes a machine with up to 500 needles on each bed, or removes one with its fabric. |
| `BREAK machine feeder [after-loops]` | Breaks the yarn now, or after that many more loops, which stops the whole machine. The pass that it breaks in replies as in `BROKE step 7 empty-passes 0 feeder 1 before f4`. |
| `MEND machine` | Mends the yarn, and finishes that pass. |
| `QUIT` | Closes the connection. |

These reply with `OK n`, and then n lines.

| Query | What it lists |
|-|-|
| `LIST` | The machines. |
| `STATUS machine` | The latest step, the width, the rack, the carriage, the feeders and the count of loops. |
| `NEEDLES machine` | Each needle that has loops, with their numbers. |
| `COURSE machine step` | That step's *course*, which is what a pass or `FASTEN` did at each needle, as in `f3 knit 12 holds 4 9`. |
| `CHART machine [first-step last-step]` | The stitch chart. |
| `INSPECT machine` | What's secure, what has [laddered](#ladders), and what hangs from each needle. |

A refusal is `ERR`, a word and an explanation, and changes nothing.

| Word | Why |
|-|-|
| `drop` | Knitting or fastening an empty needle, a fifth loop on a needle, or a transfer with no needle facing. |
| `snag` | A float past more than 8 needles, a transfer across a feeder's yarn, or two transfers head on. |
| `stretch` | The shift would pull some yarn too far. |
| `stopped`, `running` | A yarn has to be mended first, or there's none to mend. |
| `place` | The number after `AT` isn't the next step's, a resent pattern is still catching up, or a `BREAK` is [held back](#breaks-and-mends). |
| `other` | The connection's `NEW` was malformed, or was refused and the machine isn't the one that its pattern makes. |
| `needle`, `yarn` | The bed has no such needle, or a `WIDEN` would add none. The feeder has no yarn, or has some already. |
| `syntax`, `missing`, `exists` | The request is malformed, names no machine or pass, or takes a name in use. |
| `full` | The limits are 1,000 machines, and for each, 20,000 steps that name a million needles in all. |

The server closes the connection after `ERR unknown` (not a command), `ERR long` (a line over 16 KB),
`ERR busy` and `ERR down`. After `ERR down`, or no reply, the change may or may not have been saved.

### Stretch
A *strand* is the yarn that a feeder lays between two needles. It can span the distance that it was laid
across, plus its yarn's stretch, plus one needle width for each later stitch on either end. It follows
its loops through a transfer, and counts however far down the fabric it is. It goes slack when the needle
that either end hangs from is dropped or fastened.

### Ladders
A loop is *undone* if it was dropped, *secure* if it was fastened, and *live* if it's on a needle. A
loop that a stitch holds is whatever that stitch is. So a ladder follows transfers, takes in tucks and
every branch of a decrease, and ends at a cast-on or an eyelet. A chart shows it even if the drop came
after the steps asked for. `STATUS` doesn't, and counts a loop as held even if it's undone.

`INSPECT` counts every loop made. It then has a line for each needle that a `DROP` let loops go from, in
order of step, and one for each needle that has loops:

    loops 6 secure 0 live 4 undone 2
    ladder step 4 f2 loops 2 down-to-step 2
    live f1 loops 2 down-to-step 2
    live f3 loops 2 down-to-step 2

On those lines, `loops` counts the needle's own loops and all that they hold, and `down-to-step` is the
earliest step that made one of them. A stopped machine shows what has been worked so far.

## Sending a pattern again
You can send a numbered pattern again from the top, after a crash or once you've corrected the step that
halted it. Its `NEW` gets `ERR exists`, the steps that were already done get `ERR place`, and the machine
carries on from there. To start over, or to send an unnumbered pattern again, begin with `DELETE`.

### Catching up
If a well-formed `NEW` is refused, its connection has to catch up before it may change that machine. That
keeps a pattern off fabric that isn't its own.
- The `NEW` must give the width that the machine was made with, even if it has been widened since. All of
  the machine's steps must follow in order from 1, each with its `AT` number, even those that were sent
  by hand. Each that has the same words, however they're spaced, is a *repeat*, and gets `ERR place`.
- The connection is *caught up* while it has sent every one of the machine's steps, and then works as
  usual. It's *behind* again if another caller adds a step.
- A wrong width *shuts it out*. While it's behind, so does a `DELETE`, or a step that differs, is out of
  order or has no number. That line gets `ERR other`, and so does each later step, `BREAK`, `MEND` and
  `DELETE` for that machine. The explanation names the width that the machine was made with, or the first
  step that wasn't repeated.
- Another `NEW` of that name starts the comparison afresh.

None of this affects queries, or a connection with no refused `NEW`.

### A malformed `NEW`
After any `NEW` gets `ERR syntax`, its connection is *barred* from each machine until it sends a
well-formed `NEW` for that machine. Meanwhile its steps, `BREAK`, `MEND` and `DELETE` get `ERR other`, or
`ERR missing` if there's no such machine. Queries still work.

### Breaks and mends
A `BREAK` has no number to keep it in its place. So that the yarn doesn't break in the wrong step, one
that would have run is held back in three cases, and gets `ERR place`.
1. **The pattern has halted,** because a line that begins with `AT` was refused, and wasn't a repeat.
   That holds back the connection's `BREAK`s for every machine. It ends for a machine when the connection
   has a step of it accepted, or sends a well-formed `NEW` for it. `MEND` isn't affected.
2. **The connection is behind.** A `MEND` then gets `ERR place` too. Either does run if it follows the
   machine's latest step.
3. **The pattern owes a `MEND`.** Its own lines break the yarn in the step that it has just repeated, and
   it hasn't come to its next `MEND` or step. A new machine would refuse the `BREAK` here, so this one
   does too, even if the `BREAK` was never sent before and the yarn has been mended by hand.

Those rules leave three limits.
- If a pattern drives two machines and halts on one, the other's steps still run but may lose a `BREAK`,
  so its yarn may not break where it would have. A resend can't put that back.
- A repeat doesn't end a halt. So if a pattern finishes despite a refused line such as `AT 3 STATUS s`, a
  resend has its `BREAK`s held back until it has a new step accepted, and its yarn may break in other
  steps.
- A pattern that halts at a `BREAK` with no count, and has no `MEND` after it, breaks again each time
  that it's resent, even after a `MEND` by hand.

## Limits
### Time and memory
The server keeps its machines in memory. To limit that, set `STET_MEMORY` when you start it:

    STET_MEMORY=512M tmp/main --listen 127.0.0.1:7070 --data data

Without it, the limit is the container's, or else all of the computer's memory. The server is *full* once
three quarters of the limit is in use.

- **Cables that travel across a wide bed are slow,** because the stretch rule follows every strand
  exactly. 600 rows of basket weave on 480 needles take about 50 s and write 1.4 GB to disk, and other
  callers wait behind each step. Crossing one stitch over one on every row takes five times as long, and
  writes 5 GB. As much lace takes about 2 s.
- **A full machine needs about 80 to 120 MB of memory,** so that runs out long before 1,000 are full.
  Steps then get `ERR down` until a machine is deleted, and a large chart or `INSPECT` may get
  `ERR busy`.
- **`DELETE` works however long the piece or full the memory.** The machine goes at once, and the reply
  comes when its fabric has been cleared away. If a crash or a failed write cuts that short, the server
  finishes it later.
- **A chart of up to ten steps comes within a second or so,** with its ladders, however long the piece
  or full the memory. So a large one can be fetched in parts.
- **`CHART` and `INSPECT` take under a second on a full machine,** and other callers are served
  meanwhile. The longest `INSPECT`, of half a million ladders, needs about 85 MB more.
- **One caller can use all of the server's memory.**
- **A heavily cabled machine can reset a connection when memory is short.** Its steps, `BREAK`, `MEND`,
  `STATUS`, `NEEDLES` and `INSPECT` may get no reply, where other machines get an answer or `ERR down`.
  While such a machine is on a full server, compacting the log may reset any other change but a `DELETE`.

### Other limits
- A caller that leaves a reply unread for a minute is reset, even if it has sent far less than 16 MB.
- A line that's unfinished for 30 s closes the connection with no reply.
- A well-formed `NEW` guards only the machine that it names, so one with the wrong name doesn't protect
  the machine that was meant.
- A connection whose `NEW` was accepted isn't checked again, so if another caller deletes its machine and
  makes one of the same name, its steps land on that one.
- A pattern that tries a step's number twice may be shut out when it's sent again.
- A step that was saved by a version with no catching up can't be repeated. To carry on from one, leave
  out the `NEW`.
- If the data folder's log is cut short after a kill, the server starts without the confirmed steps that
  were in the lost part, and only logs that it removed a few bytes.

## What's proved
`stet prove --thorough` proves these rules about what a command does to a machine.
[hazards.stet](src/hazards.stet) says exactly when a step is refused, and
[outcomes.stet](src/outcomes.stet) says what an accepted one does.

- **Refusals.** A step is refused if it meets a hazard (`drop`, `snag`, `stretch`, `needle` or `yarn`),
  has the wrong number, is for a machine that's missing, stopped or full, or comes from a connection
  that's behind, shut out or barred. Any other step is accepted. A refused command changes no machine.
- **Loops.** After each step, each loop that was on a needle or has just been made is on just one needle,
  or is in that step's course as held or dropped. No needle has more than four.
- **Stretch.** The beds never pull a strand farther than it can span, and a shift is refused for stretch
  only if it would.
- **Empty passes.** A pass gets enough of them, and no fewer would do.
- **Breaks.** A yarn breaks after just as many loops as were asked for, and the machine stops at that
  needle. A `MEND` always finishes the pass as if the yarn hadn't broken.
- **Fastening and widening.** A `FASTEN` takes the loops off just its needles, and empties its feeder. A
  `WIDEN` changes no loop or course, and no machine ever gets narrower.
- **Saved courses.** Each says just what its step did, and only a `MEND` or a `DELETE` changes it. A new
  machine has none, and a command changes no machine but the one that it names.
- **`INSPECT`'s counts** agree with each other. That they're right for your fabric is only tested.
- **Resent patterns.** After a well-formed `NEW` is refused, its connection can change that machine only
  while it's caught up. The right width and the machine's own steps never shut it out. A barred
  connection can't change the machine, and a halted one has its `BREAK`s refused.

The proofs assume that the data folder began empty, that the store library works, and that different
steps never share a SHA-256 hash. They don't rule out a panic, or running out of memory. The rules in
[state_rules.stet](src/state_rules.stet) are also checked on every write, except that a `DELETE` skips
those about the machine itself. That wouldn't find a fault that's already in a data folder.

## What's only tested
`stet test --thorough --scripts` checks the rest.

- **Reading lines and writing replies.** That includes which reason a refusal gives, all that the queries
  and charts list, and when `NEW`, `DELETE` and `BREAK` are accepted. Besides examples, random patterns
  are compared with a separate model that keeps every loop.
- **What a connection remembers** from line to line, the hash that its steps are compared by, and that
  its commands and their replies pass through unchanged. Random callers who share machines are compared
  with a second model.
- **That a resent pattern finishes, with its yarn broken in the same steps.** Random patterns are cut
  short or halted at each line, and sent again.
- **That a confirmed step is kept, whole and once.** Simulations try crashes, full disks and racing
  callers.
- **Time, memory and old data folders.** The scripts in `test/` run the built server on the largest
  pieces, and with its memory full.
