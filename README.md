# Flatbed

A server of simulated knitting machines, for trying a pattern before risking good wool. Each machine
tracks every loop on two needle beds, and refuses a pass that would drop stitches, snag yarn or
overstretch it.

    stet build
    tmp/main --listen 127.0.0.1:7070 --data data

Machines are saved in the data folder. There's no sign-in, so listen only where you trust the callers.
To knit [the sampler](patterns/sampler.txt), run this in bash:

    exec 3<> /dev/tcp/127.0.0.1/7070; cat patterns/sampler.txt >&3; cat <&3

The replies end with its chart:

    ||||-||||-||||  19 > moss
    |^o|-||||-|o^|  18 < moss
    ||||-||||-||||  14 > moss
    ||||-\\//-||||  13 < moss
    ||||-||||-||||  8 > moss
    ||||-||||-||||  7 < moss
    |-|-|-|-|-|-|-  4 > moss
    |-|-|-|-|-|-|-  3 < moss
    oooooooooooooo  2 > moss
    12345678901234  needles 1-14

A chart is seen from the front, and each row is labeled with its step, its direction and its yarn. A
`FASTEN` has no direction, so its label is like `9 fasten moss`.

    |  knit              -  purl (knit on the back bed)    ^  decrease     / \  stitch that has moved
    o  cast on, eyelet   u  tuck      =  skip              x  dropped      .    not worked
    *  fastened off      :  undone knit or tuck

## The protocol
A request is one line of words. Blank lines, and lines that begin with `#`, get no reply. Needles are
`f3` on the front bed and `b3` on the back. `f1-9` is a range, and `f1-9/2` is every other needle in it.
You may send up to 16 MB of requests before you read any reply. A UTF-8 byte order mark is skipped at
the very start of a connection. A last line with no line ending isn't run, since it may have been cut
short. It gets `ERR syntax` when you close your sending side, unless it's blank, a comment or `QUIT`.

These are the **steps** of a pattern. Each that's accepted gets the next number, as in
`OK step 7 empty-passes 1`, which also says how many empty passes were added before a pass.

| Step | What it does |
|-|-|
| `THREAD machine feeder yarn [stretch]` | Puts a yarn in feeder 1 to 8. It stretches by 0 to 16 needle widths, and by default 2. |
| `CUT machine feeder` | Takes the yarn out. |
| `RACK machine position` | Slides the back bed, from -8 (left) to 8 (right). At 1, b1 faces f2. |
| `PASS machine [rack position] left\|right feeder action needles ...` | Travels toward that side. The actions are `knit`, `tuck` and `skip`, each followed by its needles. Cast on with `tuck`. |
| `TRANSFER machine [rack position] needles ...` | Moves those needles' loops to the ones that face them. |
| `DROP machine [rack position] needles ...` | Drops their loops on purpose. |
| `FASTEN machine feeder needles ...` | Cuts that feeder's yarn, draws its tail through their loops, and takes them off. It's done by hand, so nothing else moves. Any yarn will do, even one that has knitted nothing. |
| `WIDEN machine needles` | Gives each bed that many needles in all, up to 500. The new ones are empty, and go on the right. It's done by hand, so nothing else moves, and it has no course or chart row. |

Put `AT n` before a step, and it's refused unless it would be step n. A numbered pattern halts at its
first refused step or yarn break, and can be [sent again](#sending-a-pattern-again) from the top.

The commands below take no number. So once a line that begins with `AT` is refused, other than as a
repeat while catching up, any `BREAK` on that connection that would have run gets `ERR place`, for every
machine. That ends for a machine when the connection has a step of it accepted, or sends a well-formed
`NEW` for it. `MEND` isn't affected.

| Command | What it does |
|-|-|
| `NEW machine needles`, `DELETE machine` | Makes a machine with up to 500 needles on each bed, or removes one with its fabric. |
| `BREAK machine feeder [after-loops]` | Breaks the yarn now, or after that many more loops. The pass that it breaks in replies as in `BROKE step 7 empty-passes 0 feeder 1 before f4`. |
| `MEND machine` | Mends the yarn, and finishes that pass. |
| `QUIT` | Closes the connection. |

These reply with `OK n`, and then n lines.

| Query | What it lists |
|-|-|
| `LIST` | The machines. |
| `STATUS machine` | The latest step, the width, the rack, the carriage, the feeders and the count of loops. |
| `NEEDLES machine` | Each needle that has loops, with their numbers. |
| `COURSE machine step` | What that pass or `FASTEN` did at each needle, as in `f3 knit 12 holds 4 9`. |
| `CHART machine [first-step last-step]` | The stitch chart. |
| `INSPECT machine` | What's secure, what has [laddered](#ladders), and what hangs from each needle. |

A refusal is `ERR`, a word and an explanation, and changes nothing.

| Word | Why |
|-|-|
| `drop` | Knitting or fastening an empty needle, a fifth loop on a needle, or a transfer with no needle facing. |
| `snag` | A float past more than 8 needles, a transfer across a feeder's yarn, or two transfers head on. |
| `stretch` | The shift would pull some yarn too far. |
| `stopped`, `running` | A yarn has to be mended first, or there's none to mend. |
| `place` | The number after `AT` isn't the next step's, a resent pattern is still catching up, or a `BREAK` follows a refused step. |
| `other` | The connection's `NEW` was malformed, or was refused and the machine isn't the one that its pattern makes. |
| `needle`, `yarn` | The bed has no such needle, or a `WIDEN` would add none. The feeder has no yarn, or has some already. |
| `syntax`, `missing`, `exists` | The request is malformed, names no machine or pass, or takes a name in use. |
| `full` | The limits are 1,000 machines, and for each, 20,000 steps that name a million needles in all. |

The server closes the connection after `ERR unknown` (not a command), `ERR long` (a line over 16 KB),
`ERR busy` and `ERR down`. After `ERR down`, or no reply, the change may or may not have been saved.

## Ladders
A loop is *undone* if it was dropped, *secure* if it was fastened, and *live* if it's on a needle. A
loop that a stitch holds is whatever that stitch is. So a ladder follows transfers, takes in tucks and
every branch of a decrease, and ends at a cast-on or an eyelet. A chart shows it even if the drop came
after the steps asked for. `STATUS` doesn't, and counts a loop as held even if it's undone.

`INSPECT` counts every loop made. It then has a line for each needle that a `DROP` let loops go from, in
order of step, and one for each needle that has loops:

    loops 6 secure 0 live 4 undone 2
    ladder step 4 f2 loops 2 down-to-step 2
    live f1 loops 2 down-to-step 2
    live f3 loops 2 down-to-step 2

On those lines, `loops` counts the needle's own loops and all that they hold, and `down-to-step` is the
earliest step that made one of them. A stopped machine shows what has been worked so far.

## Sending a pattern again
If a well-formed `NEW` is refused, its connection has to catch up before it may change that machine.
- The `NEW` must give the width that the machine was made with, even if it has been widened since. The
  machine's steps must follow in order from 1, each with its `AT` number. Each that has the same words,
  however they're spaced, gets `ERR place`.
- The connection is caught up while it has sent every one of the machine's steps, and then works as
  usual. It's behind again if another caller adds a step.
- A wrong width shuts it out. While it's behind, so does a `DELETE`, or a step that differs, is out of
  order or has no number. That line gets `ERR other`, and so does each later step, `BREAK`, `MEND` and
  `DELETE` for that machine. The explanation names the width, or the first step that wasn't repeated.
- While it's behind, and not shut out, a `BREAK` or `MEND` gets `ERR place` and isn't run. One that
  follows the machine's latest step does run.
- But if the pattern's own lines break the yarn in that step, a `BREAK` before its next `MEND` or step is
  refused, as it is on a new machine. It gets `ERR place` if the yarn has already been mended.
- Another `NEW` of that name starts the comparison afresh.

A well-formed `NEW` guards only the machine that it names, so one with the wrong name doesn't protect
the machine that was meant. Queries and connections with no refused `NEW` aren't affected either. So to
start over, or to send an unnumbered pattern such as the sampler again, begin with `DELETE`. A step that
was saved by a version without these rules matches nothing. To carry on from one, leave out the `NEW`.

**After any `NEW` gets `ERR syntax`,** its connection may change no machine until it sends a well-formed
`NEW` for that machine. Meanwhile its steps, `BREAK`, `MEND` and `DELETE` get `ERR other`, or
`ERR missing` if there's no such machine. Queries still work.

## Time and memory
- **Cables that travel across a wide bed are slow,** because the stretch rule follows every strand
  exactly. 600 rows of basket weave on 480 needles take about 50 s and write 1.4 GB to disk, and other
  callers wait behind each step. Crossing one stitch over one on every row takes five times as long, and
  writes 5 GB. As much lace takes about 2 s.
- **A full machine needs about 80 to 120 MB of memory,** so that runs out long before 1,000 are full.
  Steps then get `ERR down` until a machine is deleted, and a large chart or `INSPECT` may get
  `ERR busy`.
- **`DELETE` works however long the piece or full the memory.** The machine goes at once, and the reply
  comes when its fabric has been cleared away. If a crash or a failed write cuts that short, the server
  finishes it later.
- **A chart of up to ten steps comes within a second or so,** with its ladders, however long the piece
  or full the memory. So a large one can be fetched in parts.
- **`CHART` and `INSPECT` take under a second on a full machine,** and other callers are served
  meanwhile. The longest `INSPECT`, of half a million ladders, needs about 85 MB more.

## Other limits
- One caller can use all of the server's memory.
- When memory is short, a heavily cabled machine's steps, `BREAK`, `MEND`, `STATUS`, `NEEDLES` and
  `INSPECT` may reset the connection with no reply, where other machines get an answer or `ERR down`.
- While such a machine is on a full server, compacting the log may reset any other change but a `DELETE`.
- A caller that leaves a reply unread for a minute is reset, even if it has sent far less than 16 MB.
- A line that's unfinished for 30 s closes the connection with no reply.
- A pattern that halts at a `BREAK` with no count, and has no `MEND` after it, breaks again each time
  that it's resent, even after a `MEND` by hand.
- If a pattern drives two machines and halts on one, the other's steps still run but may lose a `BREAK`,
  so its yarn may not break where it would have. A resend can't put that back.
- A repeat doesn't end a halt. So if a pattern finishes despite a refused line such as `AT 3 STATUS s`, a
  resend has its `BREAK`s refused until it has a new step accepted, and its yarn may break in other steps.
- A resent `BREAK` that follows a broken pass is refused until the pattern's own `MEND` or next step, even
  if it was never sent before and the yarn was mended by hand.
- A pattern that tries a step's number twice may be shut out when it's sent again.
- A connection whose `NEW` was accepted isn't checked again, so if another caller deletes its machine and
  makes one of the same name, its steps land on that one.
- If the data folder's log is cut short after a kill, the server starts without the confirmed steps that
  were in the lost part, and only logs that it removed a few bytes.

## What's proved
The proofs are about what a command does to a machine, and what's handed to the store.
[hazards.stet](src/hazards.stet) says when a step is refused, and [outcomes.stet](src/outcomes.stet)
says what an accepted one does. For all of the rules below, three jobs are only tested: reading a
line, passing its command and reply unchanged through the check for resent patterns, and writing what
a query lists.

- **Refusals.** A step is refused if it meets one of the hazards above (`drop`, `snag`, `stretch`,
  `needle` or `yarn`), has the wrong number after `AT`, is for a machine that's missing, stopped or
  full, or comes from a connection that's behind, shut out or barred by a malformed `NEW`. Any other
  step is accepted. A refused one leaves the machine as it was. Which reason the reply gives is only
  tested.
- **Loops.** After each step, a loop that was on a needle or has just been made is in exactly one
  place: on one needle, or in that step's course as held or dropped. (A *course* is the record that
  `COURSE` lists.) A knit, a tuck, a drop or a fastening changes just its own needle, and a transfer
  puts the loops on the needle that faces it. No needle has more than four loops, and no loop is past
  the end of the bed.
- **Fastening off.** A `FASTEN` takes all the loops off just its needles, and they count as held. Its
  course names them, in the order of `NEEDLES`. Its feeder is left empty, with no planned break, and
  the yarn that hung from those needles goes slack. The carriage, the rack and the other feeders stay
  where they were, and the reply is `OK step n`.
- **Widening.** A `WIDEN` gives the beds just the width asked for, which has to be more than they had.
  The loops, their yarn, the saved courses, the carriage, the rack, the feeders and any planned break
  stay as they were, and the reply is `OK step n`. It counts toward the steps, but not the million
  needles. No command makes a machine narrower, or changes the width that it's recorded as made with.
  That the queries then list just what they did before is only tested.
- **`INSPECT`'s counts.** They agree with each other: secure, live and undone add up to its total, and
  its ladders add up to undone. Only a drop counts loops as undone, and only a fastening as secure.
  That the counts are right for your fabric is only tested. That includes the total, what hangs from
  each needle, `down-to-step`, and the loops that a chart draws as undone.
- **Stretch.** A *strand* is the yarn that a feeder lays between two needles. It can span the distance
  that it was laid across, plus its yarn's stretch, plus one needle width for each later stitch on
  either end. It follows its loops through a transfer, and stops counting only when an end is dropped
  or fastened, or when it could never be the first to tear. The beds never pull a strand farther than
  it can span, and a shift is refused for stretch only if it would.
- **Empty passes.** A new feeder is left of every needle, at any rack. The carriage and the feeders
  are followed through every step. The number of empty passes in a pass's reply, and in its saved
  course, is enough, and no fewer would do.
- **Breaks.** A yarn breaks after just as many loops as were asked for. The stopped machine has worked
  the needles up to that one and no others, its course says just that, and it accepts no step. A `MEND`
  always finishes the pass. The needles, strands, feeders and carriage are then as if the yarn hadn't
  broken, and the whole course is saved.
- **Saved courses.** Each accepted pass or `FASTEN` has a course under its step's number. It says just
  what the step did, and only a `MEND` or a `DELETE` changes it. A machine's counts of loops made, held
  and dropped are the sums over its courses. A new machine has no courses, even if its name has been
  used before. A command changes no machine but the one that it names, and clearing away deleted fabric
  changes none.
- **Resent patterns.** After a well-formed `NEW` is refused, its connection can change that machine only
  while it's caught up: it gave the width that the machine was made with, and has sent just the
  machine's steps. Giving that width and repeating those steps, numbered and in order, never shuts it
  out, and its own accepted steps keep it caught up.
  - Steps are compared by their *fingerprint*, a SHA-256 hash of the steps so far. It's assumed that
    different steps never share one.
  - Making a fingerprint, and remembering a connection's place from one line to the next, are only
    tested. So is that a resent pattern finishes, and that its yarn breaks in the same steps.
- **A malformed `NEW`** bars its connection from every machine, and only a well-formed `NEW` of a
  machine's name lifts that. A barred connection's other commands are refused, and change nothing.
- **A halted pattern** has every `BREAK` refused, from a refused numbered line that isn't a repeat, until
  that machine has a step accepted or a well-formed `NEW`. For this rule and the last, it's only tested
  that such lines are recognized, that each line reaches the connection's record, and which reason the
  reply gives.

The proofs about saved courses assume that the data folder began empty, and that the store library
works. The rules in [state_rules.stet](src/state_rules.stet) are also checked on every write, and a
write that broke one would be discarded. (A `DELETE` skips those about the machine itself, so as not to
copy it.) Those checks look only at what the write changes, so they
wouldn't find a fault that's already in a data folder. The proofs don't rule out a panic in general,
or running out of memory.

## What's only tested
- Parsing, the other replies, and the text of the queries and charts have example tests. So do when
  `NEW`, `DELETE` and `BREAK` are accepted, that no query shows a deleted machine, and the width and
  carriage of a new one.
- Random patterns are compared with a separate model that keeps every loop, and that really stops at
  a break. They use racks, `AT`, `WIDEN` and needles past the end. After each request, even on a
  stopped machine, the reply, `STATUS`, `NEEDLES`, `COURSE`, `CHART` and `INSPECT` have to agree with
  the model. Of a refusal, just the word is compared.
- After each step of other random patterns, every needle that has loops is dropped on one copy of the
  machine and fastened on another. Just what `INSPECT` said hung from it has to come undone or be
  secure. The chart has to show as many undone loops as `INSPECT` counts, and each has to stay undone.
- A copy is also widened after each step of a random pattern. `NEEDLES`, `CHART`, `INSPECT` and every
  `COURSE` have to list what they did before, and only the step and the width may change in `STATUS`.
- Simulated crashes, full disks and racing callers check that a confirmed pass, fastening or mend is
  kept, whole and once.
- Random callers send patterns that share machines, and each reply is compared with a model of catching
  up. Each pattern whose `NEW` is refused is also run alone, to check whose fabric it changes. Others
  are sent again after a simulated crash, or by several callers at once.
- Random patterns with breaks and mends are cut short after each line, or halted at each step and
  corrected, and are then sent again. They have to end as they do on a new machine, with their yarn
  broken in the same passes.
- A script sends files with and without a byte order mark, cut off at every character.
- A script knits a million stitches on the built server, kills it and reads them back, and then
  widens a long piece from 1 needle to 500. Another sends as long a pattern before it reads any reply,
  and then again after a kill. A third inspects and charts the deepest ladders and the most, while
  another caller is served.
- A script widens the machines in a data folder that was written before there was a `WIDEN`.
- A script fills a server's memory with pieces of every shape, and deletes each of them, sometimes
  with a kill. At least nine tenths of its room has to come back. Another charts up to ten steps of such
  pieces on a full server, and compares them with charts from one that has memory to spare.
