#!/usr/bin/env python3
"""Drives the built server over real sockets. PROGRAM is its path, and PORT is a free port."""
import os
import random
import shutil
import socket
import subprocess
import time
import zipfile
from collections import namedtuple
from concurrent.futures import ThreadPoolExecutor

PORT = int(os.environ["PORT"])
SHAPES = "round semi_round oval button drop circled baroque".split()
HUES = "peacock green pistachio gold bronze cherry aubergine blue".split()
NEUTRALS = "silver gray black".split()
LUSTERS = "dull fair good excellent".split()


class Server:
    def __init__(self, folder):
        self.folder = folder

    def __enter__(self):
        command = [os.environ["PROGRAM"], "--listen", f"127.0.0.1:{PORT}", "--data", self.folder]
        self.process = subprocess.Popen(command, stdout=subprocess.PIPE)
        assert self.process.stdout.readline().startswith(b"listening on")
        return self

    def __exit__(self, *_):
        self.process.terminate()
        assert self.process.wait(30) == 0


class Grader:
    def __init__(self):
        self.socket = socket.create_connection(("127.0.0.1", PORT), timeout=60)
        self.lines = self.socket.makefile()
        assert self.reply()[1].startswith("OK ")

    def reply(self):
        """Returns the next reply's rows, each split into words, and its last line."""
        rows = []
        while (line := self.lines.readline()).startswith(" "):
            rows.append(line.split())
        return rows, line.strip()

    def ask(self, line):
        self.socket.sendall(f"{line}\r\n".encode())
        return self.reply()

    def ok(self, line):
        rows, last = self.ask(line)
        assert last.startswith("OK "), (line, last)
        return rows

    def ask_promptly(self, line):
        """Other graders' changes wait during a search, so README.md gives it about 3 s."""
        start = time.monotonic()
        reply = self.ask(line)
        seconds = time.monotonic() - start
        assert seconds < 3, f"{line} took {seconds:.0f} s"
        return reply

    def ok_all(self, lines):
        for start in range(0, len(lines), 200):
            batch = lines[start:start + 200]
            self.socket.sendall("".join(f"{line}\n" for line in batch).encode())
            for line in batch:
                assert self.reply()[1].startswith("OK "), line


def together(count, work):
    with ThreadPoolExecutor(count) as pool:
        return list(pool.map(work, range(count)))


def send_all(lines):
    together(50, lambda i: Grader().ok_all(lines[i::50]))


def harvest(rng, count, tenths, shapes):
    return [
        f"ADD p{i} t{i % 40} {rng.randint(*tenths) / 10} {rng.choice(shapes)} "
        f"{rng.choice(HUES + NEUTRALS)} {rng.choice(LUSTERS)}"
        for i in range(count)
    ]


# ## The rules, written from README.md and checked against nothing but the replies

Seat = namedtuple("Seat", "place id tray tenths shape color luster")


def seats_of(rows):
    return [Seat(*row[:3], round(float(row[3]) * 10), *row[4:7]) for row in rows]


def colors_match(a, b, steps):
    if a in HUES and b in HUES:
        return (HUES.index(a) - HUES.index(b) + steps) % 8 <= 2 * steps
    return a in NEUTRALS and b in NEUTRALS and abs(NEUTRALS.index(a) - NEUTRALS.index(b)) <= steps


def still_to_part(seats, rejected):
    pairs = [(a.id, b.id) for a, b in zip(seats, seats[1:])]
    return [" ".join(pair) for pair in pairs if frozenset(pair) in rejected]


def check_piece(seats, tolerance, color_steps, pins, rejected, to_part=()):
    assert len({seat.id for seat in seats}) == len(seats)
    if len(seats) > 2:
        sizes, center = [seat.tenths for seat in seats], len(seats) // 2
        assert seats[center].place == "C"
        for outward in sizes[center:], sizes[center::-1]:
            assert outward == sorted(outward, reverse=True)
    for a, b in zip(seats, reversed(seats)):
        assert abs(a.tenths - b.tenths) <= tolerance and a.shape == b.shape
        assert colors_match(a.color, b.color, color_steps)
        assert abs(LUSTERS.index(a.luster) - LUSTERS.index(b.luster)) <= 1
    assert pins.items() <= {seat.id: seat.place for seat in seats}.items()
    assert still_to_part(seats, rejected) == list(to_part)


def check_blend(seats, summary, blend):
    ending = summary.partition(" mm long")[2].partition(";")[0]
    assert ending == ("" if blend is None else f", blend {blend}"), summary
    if blend is not None:
        assert all(colors_match(a.color, b.color, blend) for a, b in zip(seats, seats[1:]))


def check_outline(seats, length, taper):
    """Checks a strand against the length and taper that were typed, in millimeters."""
    ranks = len(seats) // 2
    assert abs(sum(seat.tenths for seat in seats) - 10 * length) <= seats[ranks].tenths
    # Each pearl is within 5 tenths of the taper from one size, and rounding adds half a tenth.
    sizes = [seat.tenths + 10 * taper * abs(i - ranks) / ranks for i, seat in enumerate(seats)]
    assert max(sizes) - min(sizes) < 11


def check_picking_list(rows, seats):
    trays, picks = [], []
    for row in rows:
        if row[0] == "tray":
            trays.append(row[1].rstrip(":"))
        else:
            picks.append((row[1], row[0], trays[-1]))
    assert len(set(trays)) == len(trays)
    assert sorted(picks) == sorted(seat[:3] for seat in seats)


def work_on_pieces(number):
    """One grader opens pieces and fusses over them. Returns those that were confirmed."""
    rng, grader, confirmed, rejected = random.Random(number), Grader(), {}, set()
    for turn in range(4):
        name, pins = f"g{number}-{turn}", {}
        tolerance, color_steps = rng.randint(1, 4), rng.randint(0, 2)
        taper = None if turn == 0 else rng.randint(0, 2)
        form = f"PAIR {name}" if taper is None else f"STRAND {name} length=250 taper={taper}"
        settings = f"tolerance={tolerance / 10} color-tolerance={color_steps} shape=round,drop"

        blend = rng.choice([1, 2]) if turn == 3 else None
        if blend is not None:
            settings += f" blend={blend}"

        def check(seats, summary, to_part=()):
            check_blend(seats, summary, blend)
            check_piece(seats, tolerance, color_steps, pins, rejected, to_part)
            if taper is not None:
                check_outline(seats, 250, taper)

        rows, summary = grader.ask(f"{form} {settings}")
        assert summary.startswith("OK "), summary
        seats = seats_of(rows)
        check(seats, summary)

        for _ in range(25):
            at = rng.randrange(len(seats) - 1)
            a, b, other = seats[at], seats[at + 1], rng.choice(seats)
            words = rng.choice([
                ("REJECT", a.id, b.id),
                ("REJECT", b.id, a.id),
                ("PIN", other.id, other.place),
                ("PIN", a.id, b.place),
                ("PIN", f"p{rng.randrange(3000)}", other.place),
                ("UNPIN", other.id),
                *[("BLEND", rng.choice(["0", "1", "2", "off"]))] * (turn == 3),
            ])
            last = grader.ask(" ".join(words))[1]
            rows, summary = grader.ask("SHOW")
            before, seats = seats, seats_of(rows)
            ending = summary.partition("; still to part: ")[2]
            to_part = ending.split(", ") if ending else []
            assert seats == before or not to_part
            if not last.startswith("OK "):
                assert last.split()[1] in ("nomatch", "pinned", "unfit", "held") and seats == before
                assert words[0] != "REJECT" or last.split()[1] == "pinned"
            elif words[0] == "REJECT":
                rejected.add(frozenset(words[1:]))
            elif words[0] == "PIN":
                assert pins.setdefault(words[1], words[2]) == words[2]
            elif words[0] == "BLEND":
                blend = None if words[1] == "off" else int(words[1])
            else:
                pins.pop(words[1], None)
            check(seats, summary, to_part)

        if to_part:
            assert grader.ask("CONFIRM")[1].startswith("ERR rejected ")
        if to_part or turn == 1:
            grader.ok("DISCARD")
        else:
            check_picking_list(grader.ok("CONFIRM"), seats)
            confirmed[name] = seats

    assert len(rejected) >= 10
    return confirmed


def test_many_graders():
    with Server("many"):
        send_all(harvest(random.Random(0), 3000, (80, 140), ["round", "drop"]))
        pieces = {name: seats for own in together(8, work_on_pieces) for name, seats in own.items()}
        ids = [seat.id for seats in pieces.values() for seat in seats]
        assert len(set(ids)) == len(ids) and len(pieces) >= 8

    with Server("many"):
        grader = Grader()
        for name, seats in pieces.items():
            check_picking_list(grader.ok(f"PICK {name}"), seats)


def test_largest_sizes():
    with Server("largest"):
        send_all(harvest(random.Random(0), 100_000, (40, 150), SHAPES))
        send_all([f"REJECT p{i} p{i + 1}" for i in range(99_997)])
        grader = Grader()
        assert grader.ask("ADD extra t1 10 round green good")[1].startswith("ERR full ")
        assert len(grader.ok("PEARLS")) == 100_000

        loosest = f"tolerance=1 color-tolerance=2 shape={','.join(SHAPES)}"
        for form, taper in [
            ("STRAND a length=1500 taper=0 size=4", 0),
            ("STRAND b length=1500 taper=10", 10),
            ("PAIR c", None),
        ]:
            a, b = seats_of(grader.ok(f"{form} {loosest}"))[:2]
            grader.ok(f"REJECT {a.id} {b.id}")
            grader.ok(f"PIN {a.id} {a.place}")
            seats = seats_of(grader.ok("SHOW"))
            check_piece(seats, 10, 2, {a.id: a.place}, {frozenset((a.id, b.id))})
            if taper is not None:
                check_outline(seats, 1500, taper)
            check_picking_list(grader.ok("CONFIRM"), seats)

        # Each blend is proposed or repaired to, on the longest strand and the most sizes.
        for outline, taper, blends in [("taper=0 size=4.5", 0, [2, 0]), ("taper=10", 10, [2, 1])]:
            line = f"STRAND d length=1500 {outline} {loosest} blend={blends[0]}"
            for blend in blends:
                grader.ok(line if blend == blends[0] else f"BLEND {blend}")
                rows, summary = grader.ask("SHOW")
                check_piece(seats_of(rows), 10, 2, {}, set())
                check_outline(seats_of(rows), 1500, taper)
                check_blend(seats_of(rows), summary, blend)
            grader.ok("DISCARD")

        assert grader.ask("REJECT p0 p2")[1].startswith("ERR full ")

        # Both quotas are used up, and this pearl has two rejections to take with it.
        loose = next(row[0] for row in grader.ok("PEARLS t7") if row[-1] == "loose")
        assert grader.ask(f"RENAME {loose} extra")[1] == f"OK renamed {loose} to extra"

    with Server("largest"):
        assert len(Grader().ok("PIECES")) == 3


def test_one_pearl_rejected_beside_every_loose_one():
    with Server("unpinned"):
        ids = [f"p{i}" for i in range(1, 50_001)]
        send_all([f"ADD {id} t1 10.0 round green good" for id in ids])
        rows = Grader().ok("STRAND a length=450 taper=0 tolerance=1 shape=round size=10")
        at = {seat.place: seat.id for seat in seats_of(rows)}
        assert len(at) == 45
        send_all([f"REJECT {at['L5']} {id}" for id in set(ids) - set(at.values())])

    shutil.copytree("unpinned", "pinned")
    for folder in "unpinned", "pinned":
        with Server(folder):
            grader = Grader()
            grader.ok("INSPECT a")
            if folder == "pinned":
                grader.ok(f"PIN {at['L5']}")
            places = [row[0] for row in grader.ask_promptly(f"REJECT {at['L5']} {at['L6']}")[0]]
            assert (len(places) == 2 and "L6" in places) if folder == "pinned" else places == ["L5"]


def test_searches_beside_much_rejected_pearls():
    """A few drawn pearls of a necklace share all the rejections that a mixed harvest can have."""
    rng, count = random.Random(0), 33_000
    settings = f"size=10 tolerance=1 color-tolerance=2 shape={','.join(SHAPES)}"
    with Server("mixed"):
        send_all(harvest(rng, count, (95, 105), SHAPES))
        seats = seats_of(Grader().ok(f"STRAND a length=450 taper=0 {settings}"))
        loose = sorted({f"p{i}" for i in range(count)} - {seat.id for seat in seats})

        # No spare may touch the first, and hardly any the second. None may lie between the others.
        first, second, between = (low + rng.randrange(5) for low in (14, 25, 34))
        shares = {
            first: loose,
            second: rng.sample(loose, len(loose) - 20),
            between - 1: loose[::2],
            between + 1: loose[1::2],
        }
        rejected = {frozenset((seats[at].id, id)) for at, ids in shares.items() for id in ids}
        send_all([f"REJECT {a} {b}" for a, b in rejected])

    def check_search(setup, line, also_rejected=()):
        shutil.copytree("mixed", "trial")
        with Server("trial"):
            grader = Grader()
            grader.ok_all(["INSPECT a", *setup])
            assert grader.ask_promptly(line)[1].startswith("OK "), line
            check_piece(seats_of(grader.ok("SHOW")), 10, 2, {}, rejected | {*also_rejected})
        shutil.rmtree("trial")

    for at, next_to in (first, first - 1), (second, second - 1), (between + 1, between):
        a, b = seats[at].id, seats[next_to].id
        for setup in [], [f"PIN {a}"]:
            check_search(setup, f"REJECT {a} {b}", [frozenset((a, b))])

    check_search([], f"PIN {seats[first - 1].id} {seats[first - 3].place}")
    check_search(["DISCARD"], f"STRAND b length=450 taper=0 {settings}")
    check_search([f"PIN {seats[second].id}"], "BLEND 1")
    center = f"center={seats[second].id} blend=2"
    check_search(["DISCARD"], f"STRAND b length=450 taper=0 {settings} {center}")


def test_data_from_before_blends():
    """The release before blends saved samples.lagoon, a strand s with size=20, and PIN c."""
    zipfile.ZipFile(os.path.join(os.path.dirname(__file__), "before-blends.zip")).extractall("old")
    with Server("old"):
        grader = Grader()
        rows, summary = grader.ask("INSPECT s")
        assert [seat.color for seat in seats_of(rows)] == "blue green peacock green blue".split()
        assert summary == "OK s draft strand: 5 pearls, 18.0 to 20.0 mm, 94.0 mm long"
        assert rows[2][-1] == "pinned"
        changed = [(seat.place, seat.color) for seat in seats_of(grader.ok("BLEND 1"))]
        assert changed == [("L2", "pistachio"), ("R2", "pistachio")]
        grader.ok("RENAME c queen")
        assert grader.ok("SHOW")[2] == "C queen t1 20.0 round peacock good pinned".split()


if __name__ == "__main__":
    test_many_graders()
    test_largest_sizes()
    test_one_pearl_rejected_beside_every_loose_one()
    test_searches_beside_much_rejected_pearls()
    test_data_from_before_blends()
