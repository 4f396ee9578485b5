# Pearl Strand Matching Table

A TCP server that composes necklaces and earring pairs from a pearl harvest. A grader enters pearls, and asks for a strand of some length and taper. The server proposes one, from a chosen center and with blended colors if asked, repairs it as the grader pins favorites and rejects neighbors, and issues a tray-by-tray picking list.

    stet build
    tmp/main --listen 127.0.0.1:7000 --data data

Connect with any line-based client, such as nc or telnet. There's no sign-in or encryption, so listen only where everyone who can connect is trusted.

A data folder is for one harvest, so give each harvest its own. Confirmed pearls and rejections count toward its quotas for good. Once a blend has been saved in a folder, a release from before blends won't open it.

## A session
The lines that begin with `>` are the grader's.

    OK pearl matching table; HELP lists the commands
    > ADD a t1 16.0 round peacock excellent
    OK added a
    > ADD b t1 15.0 round green good
    OK added b
    > ADD c t2 15.0 round green good
    OK added c
    > ADD d t2 14.9 round green good
    OK added d
    > ADD e t1 14.3 round blue good
    OK added e
    > ADD f t2 14.4 round blue good
    OK added f
    > ADD g t3 13.5 round gray good
    OK added g
    > ADD h t3 13.5 round gray good
    OK added h
    > STRAND moana length=100 taper=2.5 tolerance=0.2 shape=round size=16
      L3 g t3 13.5 round gray good
      L2 e t1 14.3 round blue good
      L1 b t1 15.0 round green good
      C a t1 16.0 round peacock excellent
      R1 c t2 15.0 round green good
      R2 f t2 14.4 round blue good
      R3 h t3 13.5 round gray good
    OK moana draft strand: 7 pearls, 13.5 to 16.0 mm, 101.7 mm long
    > PIN a
      C a t1 16.0 round peacock excellent pinned
    OK moana draft strand: 7 pearls, 13.5 to 16.0 mm, 101.7 mm long
    > REJECT a b
      L1 d t2 14.9 round green good replaces b
    OK moana draft strand: 7 pearls, 13.5 to 16.0 mm, 101.6 mm long
    > CONFIRM
      tray t1: 2 pearls
        a C 16.0 round peacock excellent
        e L2 14.3 round blue good
      tray t2: 3 pearls
        c R1 15.0 round green good
        d L1 14.9 round green good
        f R2 14.4 round blue good
      tray t3: 2 pearls
        g L3 13.5 round gray good
        h R3 13.5 round gray good
    OK moana confirmed strand: 7 pearls, 13.5 to 16.0 mm, 101.6 mm long
    > QUIT
    BYE

## The protocol
A request is one line, and case is ignored. A reply is any number of indented rows, and then a line that begins with `OK`, `ERR code` or `BYE`. src/refusal.stet explains the codes. A refused command changes nothing that's saved. After `ERR down`, or no reply, the change may or may not have been saved.

A refused line whose first word is STRAND, PAIR or INSPECT ends that connection's inspection, whatever the code, and the earlier draft is kept with its pins. Every other refusal leaves the inspection going. That includes `ERR unknown`, so if the first word itself is misspelled, as in `PIAR`, a CONFIRM or DISCARD that was typed ahead still acts on the earlier piece.

| At any time | |
|-|-|
| `ADD pearl tray mm shape color luster` | Enters a pearl. |
| `REMOVE pearl` | Removes a loose pearl. To regrade one, remove it and enter it again. |
| `RENAME pearl new-name` | Corrects a pearl's name. If it's in a draft, you have to be inspecting that draft. |
| `PEARL pearl`, `PEARLS [tray]`, `PIECES` | List what there is. |
| `STRAND piece length=mm taper=mm tolerance=mm shape=shape,...` | Proposes a strand, and inspects it. The taper is how much smaller the ends are than the center. |
| `PAIR piece tolerance=mm shape=shape,...` | Proposes a pair of earrings, and inspects it. |
| `INSPECT piece` | Shows a piece, and enters inspection mode. |
| `PICK piece` | Prints a confirmed piece's picking list again. |
| `HELP`, `QUIT` | |

| In inspection mode | |
|-|-|
| `SHOW` | Lists the places in stringing order, as in L2 L1 C R1 R2. |
| `PIN pearl [place]`, `UNPIN pearl` | Keeps a pearl where it is, or brings it to a place and repairs the rest. |
| `REJECT pearl other-pearl` | Rejects two neighbors for good, and repairs the draft if it can. Two that aren't side by side can be rejected in any mode. |
| `BLEND 0`, `BLEND 1`, `BLEND 2`, `BLEND off` | Tightens or eases a strand's blend, and repairs the draft if it has to. |
| `CONFIRM` | Makes the piece final, and issues its picking list. |
| `DISCARD`, `LEAVE` | Frees the draft's pearls, or keeps the draft for later. |

If a REJECT finds no repair, it's still saved, and no pearl moves. Until the two are parted, the draft's summary ends as in `; still to part: b a, f g`, in stringing order, and any grader's CONFIRM gets `ERR rejected`, which names the first two. A REJECT of two pinned pearls gets `ERR pinned`, and isn't saved.

A repair parts all of a draft's rejected neighbors, or moves nothing. Only three things try for one: a REJECT of two of its neighbors, new or repeated, a PIN that brings a pearl to another place, and a BLEND that the draft doesn't meet. The last two get `ERR nomatch` if none is found. So after you enter a spare or unpin a pearl, send the REJECT again.

`tolerance` is how much mirrored pearls may differ in diameter. STRAND and PAIR also take these options:

| Option | Default | Meaning |
|-|-|-|
| `size=mm` | Where the harvest has the most choice, or for a pair the best match | The diameter of the center, or of the earrings, within 0.5 mm |
| `color=color,...` | Any | The colors to use |
| `luster=lowest` | dull | The lowest luster to use |
| `color-tolerance=0..2` | 0 | How many steps of color may be between mirrored pearls |
| `luster-tolerance=0..3` | 1 | The same for luster |
| `blend=0..2`, for STRAND only | No blend | How many steps of color may be between any two neighbors |
| `center=pearl`, for STRAND only | The search's choice | The pearl to pin at C. Its diameter is the size, unless `size=` is given |

- **Shapes** are round, semi_round, oval, button, drop, circled and baroque.
- **Colors** are the hues peacock, green, pistachio, gold, bronze, cherry, aubergine and blue, which form a wheel, and the neutrals silver, gray and black, which form a line. A hue never mirrors a neutral, or lies beside one in a blend.
- **Lusters** are dull, fair, good and excellent.
- **Millimeters** have one decimal place. A diameter is 4 to 25, a length 100 to 1500, and a tolerance 0 to 1.
- **Names** have up to 24 letters, digits, `-` or `_`. A data folder holds 100,000 pearls and 100,000 rejections.

A named center is an ordinary pin, so UNPIN frees it. After `ERR bad` and `ERR exists`, it gets `ERR missing` if there's no such pearl, `ERR held` if it's in a piece, and `ERR unfit` if the line's shapes, colors or luster rule it out, or it's over 0.5 mm from `size=`.

A blend is saved with the strand, and every repair keeps it. The summary gives it, as in `94.0 mm long, blend 1`, before any `; still to part`. If the draft already meets a BLEND, no pearl moves, even if some are still to part. Otherwise, the first two pinned neighbors that are too far apart get `ERR pinned`, and if there are none, the draft is repaired. A pair of earrings gets `ERR unfit`.

A renamed pearl keeps its tray, grades, place, pin and rejections, and its old name is free. The reply is `OK renamed a to b`, with no rows. The inspection goes on with no need to SHOW, but for other graders the draft has changed. After `ERR bad` and the refusals for an outdated draft, below, a RENAME gets `ERR missing` if there's no such pearl, `ERR exists` if any pearl has the new name or a removed one still has rejections under it, `ERR final` if it's in a confirmed piece, `ERR mode` if it's in a draft that you aren't inspecting, and `ERR changed` if another grader has changed that draft. It works even when the quotas are used up, and takes about a second for a pearl with 100,000 rejections. Pieces and trays can't be renamed.

If another grader has changed, confirmed or discarded the draft that you're inspecting since you were shown it, its names may no longer mean the pearls that you saw. So a REJECT with either name from it, or a RENAME with its first name from it, gets what your CONFIRM would: `ERR changed`, `ERR final` or `ERR missing`. That comes straight after `ERR bad`, saves nothing, and lasts until you LEAVE or are shown a piece again. **Every other REJECT and RENAME goes by what the names mean now.** So if you read a name in a listing, or in a draft that you've left, and another grader has since given it to a different pearl, yours lands on that one.

A removed pearl's rejections stay under its name. The server can't tell what's in your hand, so whichever pearl is entered by ADD under that name is taken to be the removed one. It gets those rejections, and takes them along if it's renamed. **If you enter the wrong pearl under such a name, REMOVE it, and don't RENAME it.**

The search isn't exhaustive, so `ERR nomatch` means that it found nothing, and not that nothing exists. With hardly a pearl to spare, it can miss a strand or a repair, or change more places than it has to. A blended STRAND can also give up early as a large harvest runs down, and adding `size=` or `color=` may then find more. A necklace from 5,000 pearls takes about 20 ms, or up to 0.2 s with a blend and loose tolerances. A search at the limits takes up to about 3 s, however many pearls have been rejected beside one another. It gives up once it has done that much work, so where most pairs are rejected it can miss a long strand or a repair. Other graders' changes wait during a search.

## How sure it is
The proofs begin with a command that has been parsed, and end with what's saved. They take the store's own code on trust. They don't say that a command is accepted, so that's tested. Two more limits apply to several of the rules below:
- **Rejections are proved of names.** A pearl that's entered under a removed one's name counts as that pearl.
- **"Last saw" means the server's record** of the piece that it last showed on that connection. That the record matches the replies is only tested.

**Proved,** for every command, and for any that's added later:
- No pearl is in two pieces, and a piece's pearls are in the harvest, with the same trays and grades.
- Rejected neighbors are never side by side in a confirmed piece, in a new proposal, or in a draft in which a pearl has just moved. A saved rejection is never deleted, though a RENAME can move it to another name.
- A confirmed piece never changes.

The first two are proved from an empty data folder onward, and follow the pearls through the search itself. All three are also checked before each save.

**Proved** of the commands and the picking list:
- An ADD that's accepted saves that pearl, which keeps its tray and grades until it's removed.
- A RENAME that's accepted gives that pearl a name that wasn't in use, and frees its old one, so no two pearls have the same name. Every pearl keeps its tray, grades, place and pin, and the grader who renamed it needn't be shown the draft again.
- A renamed pearl's rejections all go to its new name, and no others change. So two rejected pearls stay rejected through any renaming, and only a REJECT sets two pearls against each other.
- A removed pearl's rejections stay under its name, and while it has any, only an ADD gives that name to a pearl. So a RENAME never gives them to another pearl.
- A draft is only changed by a grader who last saw it just as it is now. Only DISCARD removes it.
- A REJECT that's accepted is saved, and only REJECT and RENAME change which names are rejected. That a REJECT with no repair is accepted, and that summaries name what's still to part, is only tested.
- Two pearls that are side by side are only rejected by a grader who last saw their piece just as it is now.
- A REJECT or a RENAME of a pearl in the draft that the grader last saw is only accepted while that draft is just as they saw it, and the pearl has the same tag. A tag is the server's own mark on a pearl, and stays with it through any renaming. That two pearls never get the same tag is only tested.
- A PIN that's accepted pins that pearl, at the place that was named, and the pin stays until that pearl is unpinned or the draft is discarded.
- A STRAND that's accepted has the blend that it asked for. Any center that it named is pinned at C, and stays as any pin does.
- A blend changes only by a BLEND that's accepted. That gives the piece under inspection the blend that was asked for, and moves no pearl if the draft already meets it. That summaries give the blend is only tested.
- Only CONFIRM confirms a piece, and then its pearls are the ones that the grader last saw.
- A refused STRAND, PAIR or INSPECT ends the inspection, and no other refusal does. No CONFIRM or DISCARD is then accepted until one of those three is. Recognizing the three by a line's first word is only tested.
- The picking list has each tray once, in order, with each of its own pearls under it once, and leaves no pearl out. Printing it, with the names of the places, is only tested.

**Checked on every search,** by a check that's proved to accept just what these rules allow. It's also proved that no arrangement is saved without it. The search isn't proved to pass the check, and if it didn't, that grader's connection would end with nothing changed.
- Sizes never increase away from the center, and no pearl is in two places.
- Mirrored pearls have the same shape, and are within the tolerances for size, color and luster, with colors counted along the wheel and the line above.
- A piece has the length, taper, size, shapes, colors and luster that its STRAND or PAIR asked for, as nearly as NOTES.md says, both when it's proposed and after each repair.
- While a strand has a blend, no two neighbors are further apart in color than that, as a draft or confirmed. A BLEND that moves nothing gets the same check.
- A repair leaves the pinned pearls where they were, and a named center is at C.

**Only tested:**
- That commands are read as they were typed, with generated briefs and pearls, and the wording of replies.
- That the search finds a strand when there is one, against brute force on five places, and on longer strands that are planted in a harvest. Both are also tested with blends, the second among more lustrous colors that run out, with a size given or not.
- That a PIN, a REJECT or a BLEND is repaired when it can be, and changes the fewest pearls, against brute force on pairs and on strands of five and seven, with one rejection to part or several. On necklaces, just two things are tested, with no blend: that pins which a strand could have are accepted when there's plenty of every size, and that a repair changes one pearl for each rejection when one spare would do. On a blended strand of 13 in a rich harvest, a REJECT and a `BLEND 0` are tested to change the fewest. These are samples, and the search does now and then miss a repair, or the smallest one, even in a large harvest.
- That a valid command is accepted, and that a refused one gets the right code and saves nothing, against a plain model with two graders and eight pearls that differ only in color. Its graders rename pearls too, and often ask for a removed one's name.
- That searches next to much-rejected pearls take under 3 s, on necklaces of 45, and on strands of up to 1,500 mm among a few hundred pearls with over nine in ten pairs rejected.
- That saved changes survive crashes, and several graders at once, and that data folders from earlier releases open, with their rejections.
