# Flatbed

A server of simulated knitting machines, for trying a pattern before risking good wool. Each machine
tracks every loop on two needle beds, and refuses a pass that would drop stitches, snag yarn or
overstretch it.

    stet build
    tmp/main --listen 127.0.0.1:7070 --data data

Machines are saved in the data folder. There's no sign-in, so listen only where you trust the callers.
To knit [the sampler](patterns/sampler.txt), run this in bash:

    exec 3<> /dev/tcp/127.0.0.1/7070; cat patterns/sampler.txt >&3; cat <&3

The replies end with its chart:

    ||||-||||-||||  19 > moss
    |^o|-||||-|o^|  18 < moss
    ||||-||||-||||  14 > moss
    ||||-\\//-||||  13 < moss
    ||||-||||-||||  8 > moss
    ||||-||||-||||  7 < moss
    |-|-|-|-|-|-|-  4 > moss
    |-|-|-|-|-|-|-  3 < moss
    oooooooooooooo  2 > moss
    12345678901234  needles 1-14

A chart is seen from the front, and each row is labeled with its step, its direction and its yarn.

    |  knit              -  purl (knit on the back bed)    ^  decrease     / \  stitch that has moved
    o  cast on, eyelet   u  tuck      =  skip              x  dropped      .    not worked

## The protocol
A request is one line of words. Blank lines, and lines that begin with `#`, get no reply. Needles are
`f3` on the front bed and `b3` on the back. `f1-9` is a range, and `f1-9/2` is every other needle in it.

These are the **steps** of a pattern. Each that's accepted gets the next number, as in
`OK step 7 empty-passes 1`, which also says how many empty passes were added before a pass.

| Step | What it does |
|-|-|
| `THREAD machine feeder yarn [stretch]` | Puts a yarn in feeder 1 to 8. It stretches by 0 to 16 needle widths, and by default 2. |
| `CUT machine feeder` | Takes the yarn out. |
| `RACK machine position` | Slides the back bed, from -8 (left) to 8 (right). At 1, b1 faces f2. |
| `PASS machine [rack position] left\|right feeder action needles ...` | Travels toward that side. The actions are `knit`, `tuck` and `skip`, each followed by its needles. Cast on with `tuck`. |
| `TRANSFER machine [rack position] needles ...` | Moves those needles' loops to the ones that face them. |
| `DROP machine [rack position] needles ...` | Drops their loops on purpose. |

Put `AT n` before a step, and it's refused unless it would be step n. A numbered pattern halts at its
first refusal or yarn break, and is safe to send again from the top.

| Command | What it does |
|-|-|
| `NEW machine needles`, `DELETE machine` | Makes a machine with up to 500 needles on each bed, or removes one with its fabric. |
| `BREAK machine feeder [after-loops]` | Breaks the yarn now, or after that many more loops. The pass that it breaks in replies as in `BROKE step 7 empty-passes 0 feeder 1 before f4`. |
| `MEND machine` | Mends the yarn, and finishes that pass. |
| `QUIT` | Closes the connection. |

These reply with `OK n`, and then n lines.

| Query | What it lists |
|-|-|
| `LIST` | The machines. |
| `STATUS machine` | The latest step, the rack, the carriage, the feeders and the count of loops. |
| `NEEDLES machine` | Each needle that has loops, with their numbers. |
| `COURSE machine step` | What that pass did at each needle, as in `f3 knit 12 holds 4 9`. |
| `CHART machine [first-step last-step]` | The stitch chart. |

A refusal is `ERR`, a word and an explanation, and changes nothing.

| Word | Why |
|-|-|
| `drop` | Knitting on an empty needle, a fifth loop on a needle, or a transfer with no needle facing. |
| `snag` | A float past more than 8 needles, a transfer across a feeder's yarn, or two transfers head on. |
| `stretch` | The shift would pull some yarn too far. |
| `stopped`, `running` | A yarn has to be mended first, or there's none to mend. |
| `place` | The number after `AT` isn't the next step's. |
| `needle`, `yarn` | The bed has no such needle, or the feeder has no yarn, or has some already. |
| `syntax`, `missing`, `exists` | The request is malformed, names no machine or pass, or takes a name in use. |
| `full` | The limits are 1,000 machines, and for each, 20,000 steps that name a million needles in all. |

The server closes the connection after `ERR unknown` (not a command), `ERR long` (a line over 16 KB),
`ERR busy` and `ERR down`. After `ERR down`, or no reply, the change may or may not have been saved.

## What's proved
- After each step, a loop that was on a needle or has just been made is in exactly one place: on a
  needle, or in that pass's record as held or dropped. The count of dropped loops rises only in a DROP.
- A refused step leaves the machine and its place as they were.
- Every strand of yarn that the machine has on record can reach as far as the beds are shifted, and a
  shift is refused only if one couldn't. Keeping that record of strands is only tested.
- The empty passes before a pass are enough, and no fewer would do, given which side the carriage is
  on and whether the feeder has to be fetched. Following those two is only tested.
- Once a yarn is mended, the needles, feeders and carriage are as if it hadn't broken. A machine that
  has stopped for a break accepts no step. That it stops, and where, is only tested.

The rest is only tested. Random patterns, with and without yarn breaks, are compared with a separate
model that keeps every loop, which covers the refusals, the strands and the empty passes. Simulated
crashes, full disks and racing callers check that a confirmed pass is kept, whole and once. Parsing,
replies and charts have example tests, and a script knits a million stitches.
