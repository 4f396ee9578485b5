#!/usr/bin/env python3
"""Times searches among pearls that are nearly all rejected beside one another."""
import itertools
import random

from run import HUES, LUSTERS, SHAPES, Grader, Server, seats_of, send_all


def enter(rng, count, tenths, shapes, colors):
    send_all([
        f"ADD p{i} t1 {rng.randint(*tenths) / 10} {rng.choice(shapes)} "
        f"{rng.choice(colors)} {rng.choice(LUSTERS)}"
        for i in range(count)
    ])
    return list(itertools.combinations([f"p{i}" for i in range(count)], 2))


def reject(pairs):
    send_all([f"REJECT {a} {b}" for a, b in pairs])


def expect_prompt_answer(grader, line):
    last = grader.ask_promptly(line)[1]
    assert last.startswith(("OK ", "ERR nomatch ")), (line, last)
    return last.startswith("OK ")


def test_the_longest_strand_with_nine_in_ten_pairs_rejected():
    rng = random.Random(0)
    with Server("longest"):
        reject(rng.sample(enter(rng, 470, (40, 50), ["round"], HUES), 100_000))
        settings = "taper=0 tolerance=1 color-tolerance=2 luster-tolerance=3 shape=round"
        expect_prompt_answer(Grader(), f"STRAND n length=1500 {settings}")

        # A shorter one is still found.
        assert expect_prompt_answer(Grader(), f"STRAND m length=450 {settings}")


def test_every_kind_of_search_in_a_drawn_harvest(seed):
    """Nearly all pairs are rejected once there's a long draft, apart from its own neighbors."""
    rng = random.Random(seed)
    count, span = rng.randint(400, 460), [0, 5, 10][seed % 3]
    shapes, colors = SHAPES[:rng.choice([1, 3])], HUES[:rng.choice([3, 8])]
    settings = f"tolerance=1 color-tolerance=2 luster-tolerance=3 shape={','.join(shapes)}"
    with Server(f"drawn-{seed}"):
        pairs = enter(rng, count, (45, 45 + span), shapes, colors)
        grader = Grader()
        seats = seats_of(grader.ok(f"STRAND a length=1500 taper=0 {settings}"))
        neighbors = {frozenset((a.id, b.id)) for a, b in zip(seats, seats[1:])}
        others = [pair for pair in pairs if frozenset(pair) not in neighbors]
        reject(rng.sample(others, min(len(others) * rng.randint(93, 98) // 100, 99_999)))

        a, b = seats[0], seats[1]
        expect_prompt_answer(grader, rng.choice([f"REJECT {a.id} {b.id}", "BLEND 1"]))
        grader.ok("DISCARD")
        outline = f"length={rng.choice([450, 900, 1500])} taper=0 {rng.choice(['', 'blend=2'])}"
        expect_prompt_answer(grader, f"STRAND b {outline} {settings}")
        expect_prompt_answer(grader, f"PAIR c {settings}")


test_the_longest_strand_with_nine_in_ten_pairs_rejected()
for seed in range(4):
    test_every_kind_of_search_in_a_drawn_harvest(seed)
