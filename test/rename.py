#!/usr/bin/env python3
"""Sends RENAMEs to the built server. It's apart from run.py to keep each one short."""
import os
import zipfile

from run import Grader, Server, seats_of, send_all


def test_renaming_a_pearl_with_all_the_rejections():
    """It's in the longest strand, the names are the longest, and both quotas are used up."""
    ids, new = [f"p{i:023}" for i in range(100_000)], "z" * 24
    with Server("renamed"):
        send_all([f"ADD {id} t1 4.0 round green good" for id in ids])
        grader = Grader()
        seats = seats_of(grader.ok("STRAND a length=1500 taper=0 tolerance=0 shape=round size=4"))
        end, neighbor, third, fourth, fifth = (seat.id for seat in seats[:5])
        send_all([f"REJECT {end} {id}" for id in ids if id not in (end, neighbor)])
        grader.ok_all([f"REJECT {neighbor} {fourth}", f"REJECT {third} {fifth}", f"PIN {end}"])

        assert grader.ask(f"RENAME {end} {new}") == ([], f"OK renamed {end} to {new}")

    with Server("renamed"):
        grader = Grader()
        rows = grader.ok("INSPECT a")
        assert seats_of(rows) == [seats[0]._replace(id=new), *seats[1:]] and rows[0][-1] == "pinned"

        # A new rejection is over the quota, so these are only accepted if they're already there.
        assert grader.ask(f"REJECT {neighbor} {fifth}")[1].startswith("ERR full ")
        grader.ok_all([f"REJECT {new} {id}" for id in ids[::100] if id not in (end, neighbor)])


def test_data_in_which_removed_pearls_names_were_taken():
    """An earlier release saved samples.bags, REJECT c x, REMOVE x, the strand s and RENAME g1 x.

    It then saved two like drops a and b, REJECT a b, REMOVE b and RENAME a b.
    """
    zipfile.ZipFile(os.path.join(os.path.dirname(__file__), "taken-names.zip")).extractall("old")
    with Server("old"):
        grader = Grader()
        assert grader.ask("INSPECT s")[1].endswith("; still to part: x c")
        grader.ok("RENAME x g1")
        assert grader.ask("SHOW")[1].endswith("; still to part: g1 c")

        grader.ok("RENAME b a")
        assert grader.ask("RENAME a b")[1] == "ERR exists b was removed, and still has rejections"
        grader.ok("ADD b t1 10.0 drop green good")
        assert grader.ask("PAIR ears tolerance=0 shape=drop")[1].startswith("ERR nomatch ")


test_renaming_a_pearl_with_all_the_rejections()
test_data_in_which_removed_pearls_names_were_taken()
