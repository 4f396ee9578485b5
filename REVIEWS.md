# Reviews

## 2027-01-09, at 281374d
I found one bug, which takes two graders. The examples begin with an empty data folder and these pearls:

    ADD c t1 20.0 round peacock good
    ADD g1 t1 19.0 round green good
    ADD g2 t2 19.0 round green good
    ADD p1 t1 18.0 round pistachio good
    ADD p2 t2 18.0 round pistachio good
    ADD x t1 10.0 drop gray fair

"S" means `STRAND s length=100 taper=2 tolerance=0 shape=round center=c blend=1`, which shows p1 g1 c g2 p2.

### Bug: after another grader's RENAME, a REJECT can land on the wrong pearl, for good
Grader A is looking at g1 beside c, while B corrects two names.

    A> S
    B> INSPECT s
    B> RENAME g1 g7
    B> RENAME x g1
    A> REJECT c g1

**The right answer** is `ERR changed`, with nothing saved. The ticket says that for other graders a RENAME is "a change to the draft, so they get `ERR changed`", and NOTES.md says that of any verdict on a draft that has changed. A's PIN and CONFIRM do get it.

**The program** says `OK c and g1 are apart, and will stay apart`. It saves a rejection of c with the pearl that was x, which A never meant, and which can't be taken back. The two that A did reject stay side by side. After A's SHOW, nothing is still to part, and CONFIRM makes them final, against rule 5.

### For the owner to decide
README.md or NOTES.md names each of these gaps. I saw each happen, and the worst is first.

1. **A pearl that's out for regrading can lose its rejections to a typo.** Send `REJECT c g1`, `REMOVE g1`, then `RENAME x g1` by mistake and `RENAME g1 x` to undo it. Enter g1 again, and S and CONFIRM put it beside c with no warning, while x keeps a rejection that was never its own. A mistyped ADD that's put right with RENAME loses it too. This is the open question in NOTES.md, but today's answer goes against SPEC.md's "rejected neighbors never return side by side".
2. **A REJECT of two pinned neighbors is forgotten.** After S and `PIN g1`, `REJECT c g1` gets `ERR pinned`. Unless it's sent again after an UNPIN, CONFIRM makes the two final.
3. **A misspelled first word leaves the earlier draft open.** S, `PIAR e tolerance=0 shape=drop` and a CONFIRM that was typed ahead confirm s, for good.
4. **One PIN can replace nearly a whole strand, with no undo.** A 10.6 mm pearl at L1 of a 450 mm strand of 11.0 mm changed 40 of its 41 places.
5. **A repair can be missed, or change too much, and not only "with hardly a pearl to spare".** In harvests of 300 to 10,000, at least 16 of 10,125 REJECTs changed more places than they had to. One changed eight where two would do, and one, among 2,000 pearls and with no blend, changed four where one spare would do. One of 1,249 BLENDs that could be met got `ERR nomatch`, with 124 pearls of the right color for 87 places.
6. **Anyone who can connect can change or discard any draft,** pins and all.
7. **A journal that's cut short loses changes that were answered with OK.** Cut in half by hand, it opened with 6 of its 56 pearls, and only the server's log said so. An emptied, missing or damaged one is refused.

### Also tried, with nothing wrong
- Odd numbers, names and bytes, cut-off and overlong lines, and an HTTP request.
- 25,000 drawn REJECTs, PINs, UNPINs, BLENDs and RENAMEs on necklaces, checking every rule after each. None broke a rule or ended a connection.
- 1,500 drawn briefs, of which none was refused where a narrower one was met, and 8,945 PINs taken from a valid strand, which were all accepted.
- 5,000 searches in harvests of up to 100,000, mostly with loose tolerances. The slowest took 2.4 s, and a RENAME with 99,999 rejections took 0.9 s.
- Thirty graders racing for one name and for the same pearls, kills and shutdowns during RENAMEs, a write that fails for lack of room, and a second server on the same folder, also through a link.
