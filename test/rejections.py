#!/usr/bin/env python3
"""Times searches among pearls that are nearly all rejected beside one another."""
import itertools
import random

from run import HUES, LUSTERS, Grader, Server, send_all


def enter(rng, count, tenths, shapes, colors):
    send_all([
        f"ADD p{i} t1 {rng.randint(*tenths) / 10} {rng.choice(shapes)} "
        f"{rng.choice(colors)} {rng.choice(LUSTERS)}"
        for i in range(count)
    ])
    return list(itertools.combinations([f"p{i}" for i in range(count)], 2))


def reject(pairs):
    send_all([f"REJECT {a} {b}" for a, b in pairs])


def expect_prompt_answer(grader, line):
    last = grader.ask_promptly(line)[1]
    assert last.startswith(("OK ", "ERR nomatch ")), (line, last)
    return last.startswith("OK ")


def test_the_longest_strand_with_nine_in_ten_pairs_rejected():
    rng = random.Random(0)
    with Server("longest"):
        reject(rng.sample(enter(rng, 470, (40, 50), ["round"], HUES), 100_000))
        settings = "taper=0 tolerance=1 color-tolerance=2 luster-tolerance=3 shape=round"
        expect_prompt_answer(Grader(), f"STRAND n length=1500 {settings}")

        # A shorter one is still found.
        assert expect_prompt_answer(Grader(), f"STRAND m length=450 {settings}")


test_the_longest_strand_with_nine_in_ten_pairs_rejected()
