# Pearl Strand Matching Table

A TCP server that composes necklaces and earring pairs from a pearl harvest. A grader enters pearls, and asks for a strand of some length and taper. The server proposes one, repairs it as the grader pins favorites and rejects neighbors, and issues a tray-by-tray picking list.

    stet build
    tmp/main --listen 127.0.0.1:7000 --data data

Connect with any line-based client, such as nc or telnet. There's no sign-in or encryption, so listen only where everyone who can connect is trusted.

## A session
The lines that begin with `>` are the grader's.

    OK pearl matching table; HELP lists the commands
    > ADD a t1 16.0 round peacock excellent
    OK added a
    > ADD b t1 15.0 round green good
    OK added b
    > ADD c t2 15.0 round green good
    OK added c
    > ADD d t2 14.9 round green good
    OK added d
    > ADD e t1 14.3 round blue good
    OK added e
    > ADD f t2 14.4 round blue good
    OK added f
    > ADD g t3 13.5 round gray good
    OK added g
    > ADD h t3 13.5 round gray good
    OK added h
    > STRAND moana length=100 taper=2.5 tolerance=0.2 shape=round size=16
      L3 g t3 13.5 round gray good
      L2 e t1 14.3 round blue good
      L1 b t1 15.0 round green good
      C a t1 16.0 round peacock excellent
      R1 c t2 15.0 round green good
      R2 f t2 14.4 round blue good
      R3 h t3 13.5 round gray good
    OK moana draft strand: 7 pearls, 13.5 to 16.0 mm, 101.7 mm long
    > PIN a
      C a t1 16.0 round peacock excellent pinned
    OK moana draft strand: 7 pearls, 13.5 to 16.0 mm, 101.7 mm long
    > REJECT a b
      L1 d t2 14.9 round green good replaces b
    OK moana draft strand: 7 pearls, 13.5 to 16.0 mm, 101.6 mm long
    > CONFIRM
      tray t1: 2 pearls
        a C 16.0 round peacock excellent
        e L2 14.3 round blue good
      tray t2: 3 pearls
        c R1 15.0 round green good
        d L1 14.9 round green good
        f R2 14.4 round blue good
      tray t3: 2 pearls
        g L3 13.5 round gray good
        h R3 13.5 round gray good
    OK moana confirmed strand: 7 pearls, 13.5 to 16.0 mm, 101.6 mm long
    > QUIT
    BYE

## The protocol
A request is one line, and case is ignored. A reply is any number of indented rows, and then a line that begins with `OK`, `ERR code` or `BYE`. src/refusal.stet explains the codes. A refused command changes nothing. After `ERR down`, or no reply, the change may or may not have been saved.

| At any time | |
|-|-|
| `ADD pearl tray mm shape color luster` | Enters a pearl. |
| `REMOVE pearl` | Removes a loose pearl. To regrade one, remove it and enter it again. |
| `PEARL pearl`, `PEARLS [tray]`, `PIECES` | List what there is. |
| `STRAND piece length=mm taper=mm tolerance=mm shape=shape,...` | Proposes a strand, and inspects it. The taper is how much smaller the ends are than the center. |
| `PAIR piece tolerance=mm shape=shape,...` | Proposes a pair of earrings, and inspects it. |
| `INSPECT piece` | Shows a piece, and enters inspection mode. |
| `PICK piece` | Prints a confirmed piece's picking list again. |
| `HELP`, `QUIT` | |

| In inspection mode | |
|-|-|
| `SHOW` | Lists the places in stringing order, as in L2 L1 C R1 R2. |
| `PIN pearl [place]`, `UNPIN pearl` | Keeps a pearl where it is, or brings it to a place and repairs the rest. |
| `REJECT pearl other-pearl` | Parts two neighbors for good. Two that aren't side by side can be rejected in any mode. |
| `CONFIRM` | Makes the piece final, and issues its picking list. |
| `DISCARD`, `LEAVE` | Frees the draft's pearls, or keeps the draft for later. |

`tolerance` is how much mirrored pearls may differ in diameter. STRAND and PAIR also take these options:

| Option | Default | Meaning |
|-|-|-|
| `size=mm` | Where the harvest has the most choice, or for a pair the best match | The diameter of the center, or of the earrings, within 0.5 mm |
| `color=color,...` | Any | The colors to use |
| `luster=lowest` | dull | The lowest luster to use |
| `color-tolerance=0..2` | 0 | How many steps of color may be between mirrored pearls |
| `luster-tolerance=0..3` | 1 | The same for luster |

- **Shapes** are round, semi_round, oval, button, drop, circled and baroque.
- **Colors** are the hues peacock, green, pistachio, gold, bronze, cherry, aubergine and blue, which form a wheel, and the neutrals silver, gray and black, which form a line. A hue never mirrors a neutral.
- **Lusters** are dull, fair, good and excellent.
- **Millimeters** have one decimal place. A diameter is 4 to 25, a length 100 to 1500, and a tolerance 0 to 1.
- **Names** have up to 24 letters, digits, `-` or `_`. A data folder holds 100,000 pearls and 100,000 rejections.

The search isn't exhaustive, so `ERR nomatch` means that it found nothing, and not that nothing exists. A necklace from 5,000 pearls takes about 10 ms, and the slowest search that was measured at the limits took about 3 s. Other graders' changes wait during a search.

## How sure it is
**Proved:** the search's answer is checked on every call, and the proofs show that nothing gets past that check. In every piece, sizes never increase away from the center, mirrored pearls meet the tolerance, and no pearl is in two places. A repair leaves the pinned pearls where they were. The picking order has each place exactly once. Counting the steps between two colors, and printing the list, are only tested.

**Checked at run time,** before each change is saved: no pearl is in two pieces, a confirmed piece never changes, pinned pearls stay put, and rejected neighbors are never side by side. Each arrangement is also checked against the length, the taper and the shapes, colors and luster that were asked for.

**Only tested:** that the search finds a piece when there is one, and that a repair changes the fewest pearls (both against brute force, on small harvests); reading commands; that nobody confirms a piece that they haven't seen; and that saved changes survive crashes and several graders at once.
