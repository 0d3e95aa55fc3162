"""Pieces to fill a server's memory with. The scripts about a full server import this."""


def piece(name, width, rows, needles=None):
    needles = needles or f"f1-{width}"
    start = [f"NEW {name} {width}", f"THREAD {name} 1 red 8", f"PASS {name} right 1 tuck {needles}"]
    return start + [f"PASS {name} {'right' if row % 2 else 'left'} 1 knit {needles}" for row in range(rows - 1)]


def cables(name, width, rows):
    """Its strands make the machine itself large. It ends stopped in a pass, which doubles that."""
    def every_fourth(bed, first, offsets):
        return " ".join(f"{bed}{first + offset}-{width - 8 + offset}/4" for offset in offsets)

    lines = piece(name, width, 1)
    for row in range(rows // 2):
        first = 7 if row % 2 else 5
        lines += [f"PASS {name} rack 0 {side} 1 knit f1-{width}" for side in ("left", "right")]
        lines += [
            f"TRANSFER {name} {every_fourth('f', first, (0, 1, 2, 3))}",
            f"TRANSFER {name} rack 2 {every_fourth('b', first, (0, 1))}",
            f"TRANSFER {name} rack -2 {every_fourth('b', first, (2, 3))}",
        ]
    return lines + [f"BREAK {name} 1 7", f"PASS {name} rack 0 left 1 knit f1-{width}"]


def crowded(name):
    """Its charts have the most to work out: four loops on every needle, decreases, and ladders."""
    both = "f1-500 b1-500"
    lines = piece(name, 500, 2, both)
    works = [f"tuck {both}"] * 3 + [f"knit {both}"] * 10 + ["knit f1-500 tuck b1-500"] * 4
    for row, work in enumerate(works):
        if "tuck b" in work:
            lines.append(f"TRANSFER {name} b1-500")
        lines.append(f"PASS {name} {'left' if row % 2 else 'right'} 1 {work}")
    return lines + [f"DROP {name} {both}"]


def fill(server, rng, cable_rows=36):
    """Knits pieces of every shape until memory is full. Returns their names, sorted."""
    pieces = [
        piece("narrow", rng.randint(1, 8), rng.randint(3_000, 6_000)),
        piece("middling", rng.randint(20, 80), rng.randint(500, 1_000)),
        piece("wide", 500, rng.randint(11, 30), "f1-500 b1-500"),
    ]
    rng.shuffle(pieces)

    # Cables go first, since their steps need room to spare.
    assert all(server.knit(lines) for lines in [cables("cabled", 480, cable_rows), *pieces])
    assert not server.knit(piece("filler", rng.randint(150, 500), 6_000))
    return server.send("LIST")[0]
