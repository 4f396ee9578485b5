# Reviews

## 2027-01-09, at 281374d
I found one bug, which takes two graders. The examples begin with an empty data folder and these pearls:

    ADD c t1 20.0 round peacock good
    ADD g1 t1 19.0 round green good
    ADD g2 t2 19.0 round green good
    ADD p1 t1 18.0 round pistachio good
    ADD p2 t2 18.0 round pistachio good
    ADD x t1 10.0 drop gray fair

"S" means `STRAND s length=100 taper=2 tolerance=0 shape=round center=c blend=1`, which shows p1 g1 c g2 p2.

### Bug: after another grader's RENAME, a REJECT can land on the wrong pearl, for good
Grader A is looking at g1 beside c, while B corrects two names.

    A> S
    B> INSPECT s
    B> RENAME g1 g7
    B> RENAME x g1
    A> REJECT c g1

**The right answer** is `ERR changed`, with nothing saved. The ticket says that for other graders a RENAME is "a change to the draft, so they get `ERR changed`", and NOTES.md says that of any verdict on a draft that has changed. A's PIN and CONFIRM do get it.

**The program** says `OK c and g1 are apart, and will stay apart`. It saves a rejection of c with the pearl that was x, which A never meant, and which can't be taken back. The two that A did reject stay side by side. After A's SHOW, nothing is still to part, and CONFIRM makes them final, against rule 5.

### For the owner to decide
README.md or NOTES.md names each of these gaps. I saw each happen, and the worst is first.

1. **A pearl that's out for regrading can lose its rejections to a typo.** Send `REJECT c g1`, `REMOVE g1`, then `RENAME x g1` by mistake and `RENAME g1 x` to undo it. Enter g1 again, and S and CONFIRM put it beside c with no warning, while x keeps a rejection that was never its own. A mistyped ADD that's put right with RENAME loses it too. This is the open question in NOTES.md, but today's answer goes against SPEC.md's "rejected neighbors never return side by side".
2. **A REJECT of two pinned neighbors is forgotten.** After S and `PIN g1`, `REJECT c g1` gets `ERR pinned`. Unless it's sent again after an UNPIN, CONFIRM makes the two final.
3. **A misspelled first word leaves the earlier draft open.** S, `PIAR e tolerance=0 shape=drop` and a CONFIRM that was typed ahead confirm s, for good.
4. **One PIN can replace nearly a whole strand, with no undo.** A 10.6 mm pearl at L1 of a 450 mm strand of 11.0 mm changed 40 of its 41 places.
5. **A repair can be missed, or change too much, and not only "with hardly a pearl to spare".** In harvests of 300 to 10,000, at least 16 of 10,125 REJECTs changed more places than they had to. One changed eight where two would do, and one, among 2,000 pearls and with no blend, changed four where one spare would do. One of 1,249 BLENDs that could be met got `ERR nomatch`, with 124 pearls of the right color for 87 places.
6. **Anyone who can connect can change or discard any draft,** pins and all.
7. **A journal that's cut short loses changes that were answered with OK.** Cut in half by hand, it opened with 6 of its 56 pearls, and only the server's log said so. An emptied, missing or damaged one is refused.

### Also tried, with nothing wrong
- Odd numbers, names and bytes, cut-off and overlong lines, and an HTTP request.
- 25,000 drawn REJECTs, PINs, UNPINs, BLENDs and RENAMEs on necklaces, checking every rule after each. None broke a rule or ended a connection.
- 1,500 drawn briefs, of which none was refused where a narrower one was met, and 8,945 PINs taken from a valid strand, which were all accepted.
- 5,000 searches in harvests of up to 100,000, mostly with loose tolerances. The slowest took 2.4 s, and a RENAME with 99,999 rejections took 0.9 s.
- Thirty graders racing for one name and for the same pearls, kills and shutdowns during RENAMEs, a write that fails for lack of room, and a second server on the same folder, also through a link.

## 2027-01-09, again, at a0772da
The code is as it was for the review above, so I looked elsewhere. I found two more bugs, both in the search. Neither loses data or breaks a strand's rules.

### Bug 1: a plentiful blended strand is refused when the lustrous colors run out
In an empty data folder, enter 20 round pearls of each color at each tenth of a millimeter, which is 5,880 pearls:
- excellent gold, bronze and cherry, from 12.0 to 16.0
- excellent blue, peacock and green, from 8.0 to 11.9
- fair gray, from 5.0 to 10.0

Then send:

    ADD one t1 12.0 round pistachio good
    STRAND n length=450 taper=5 tolerance=0.5 color-tolerance=2 shape=round blend=1

**The right answer** is a strand, such as an all-gray one from 10.0 mm down. There are grays enough for 17 of them, which I confirmed one after another with `color=gray` added. NOTES.md says that "a strand that's plentiful in duller colors isn't missed because the most lustrous ones run out on the way to the ends", and the ticket for blends asked for just that.

**The program** says `ERR nomatch found no match among the loose pearls`. It gives a gray strand if the one pistachio hasn't been entered, or with `size=10`, or with the tighter `tolerance=0.2`. With 60 of each pearl, and grays for 50 strands, it's still refused. So is `length=900 taper=5 tolerance=0.2 color-tolerance=1 shape=round blend=1`.

I built this harvest to be hard. In drawn ones, none of 19,200 STRANDs missed a strand that was planted with plenty to spare.

### Bug 2: with dense rejections, one STRAND holds up other graders' changes for 10 to 13 s
Enter 470 round pearls, drawing each one's diameter from 4.0 to 5.0, its color from the eight hues, and its luster. REJECT 100,000 of their 110,215 pairs, drawn at random. Then send:

    STRAND n length=1500 taper=0 tolerance=1 color-tolerance=2 luster-tolerance=3 shape=round

**The right answer** comes within "about 3 s", which README.md gives for a search at the limits.

**The program** took 9.8 to 13.5 s over four draws, to say `ERR nomatch`. Another grader's ADD waited 13 s. No farm is likely to reject so many by eye, so the owner may prefer a change to README.md. The slow searches that I saw all had over four in five of the pairs rejected.

### For the owner to decide
The seven gaps above still stand. This one adds to the fifth.

- **As a harvest runs down, a blended STRAND can give up early.** I repeated a STRAND and CONFIRM until `ERR nomatch`, 1,000 times, in 200 drawn harvests of 1,000 to 20,000. In 15 of those, all with a blend, the same line with a `size=` or a `color=` added then made one to six more strands.

### Also tried
The bug of the review above is still there, and a RENAME can go astray in the same way. After B's two RENAMEs, A's `RENAME g1 g9` renames the pearl that was x. That one can be undone.

Nothing was wrong in these:
- 24,500 PAIRs and REJECTs of earrings, against brute force: a pair is found whenever there is one, a PAIR with no `size=` is never beaten on every grade, and a repair changes the fewest.
- Harvests of 100,000 strung nearly to the last pearl, in up to 2,224 pieces, and then listed. Names of 24 characters at both quotas.
- 30,000 PINs, UNPINs and RENAMEs on strands of 1,500 mm, across twelve kills and the journal's rewrites. Copies of the folder, taken while the server was idle, opened with everything in them.
- A data folder that's removed, moved or replaced while in use. Changes get `ERR down`, and any that got OK after the move were in the moved folder.
- Eighty graders listing and searching at once, thirty that never read their listings, 5,000 ADDs piped in with the sending side then closed, and HELP fed back to the server.
- Verdicts on a draft that another grader has discarded, or has replaced with another piece of the same name.
