# Notes

## Open questions
SPEC.md is a short brief. These are the readings that its owner may want to change.
- **Does a draft hold its pearls?** Here it does, so that nobody can take a pearl that another grader has pinned or is looking at. The price is that two drafts can't be compared if they need the same pearl.
- **How long does a rejection last?** Here it's for good and for every piece, and it can't be taken back.
- **What does the tolerance cover?** Here it's diameter, color and luster, each with its own limit. Mirrored pearls always have the same shape.
- **How near must a strand come to its target?** Here each pearl is within 0.5 mm of an even taper, which is worked out to the nearest 0.1 mm, and the length is within the center pearl's diameter of the target. Length is the sum of the diameters, without knots or clasp.
- **Can a confirmed piece be taken apart?** Here it can't.
- **Is a quick search good enough when pearls are scarce?** With hardly a pearl to spare, it can answer `ERR nomatch` though a strand or a repair exists, or change more places than it has to. An exhaustive search wouldn't, but could hold up other graders' changes for much longer.
- **Is a data folder for one harvest?** Here confirmed pearls and rejections count toward the quotas for good, and a new pearl with a removed one's name gets its rejections. So each harvest needs its own folder.

## Rules that must always hold
1. No pearl is promised to two pieces, and a confirmed piece never changes.
2. Going outward from the center of a strand, a pearl is never larger than the one before it.
3. Mirrored pearls, and the two pearls of a pair of earrings, are within the tolerance that I chose.
4. A pearl that I pinned stays in its place until I unpin it.
5. Two pearls that I rejected as neighbors are never confirmed side by side, and no proposal or repair leaves them so.
6. I confirm the piece that I was shown, and its picking list has each of its pearls once, under the right tray.
7. What the server has answered with OK survives a crash, and what it has refused changes nothing that's saved.
8. Once my STRAND, PAIR or INSPECT has been refused, I can't confirm or discard anything until I've been shown a piece again.

## Other rules
- A strand always has a center pearl, so its count is odd. A strand with no taper is graduated too, with its largest pearls in the middle.
- The two ends of a strand aren't neighbors, since the clasp is between them. The two pearls of a pair are.
- A repair keeps the piece's size and number of places. To change those, discard it and open another.
- A repair changes as few places as the search can find. That may be most of the strand, if a pin is far from its place's size, and there's no undo. If it changes no more of them, a pearl that's pinned to another place swaps with the one that was there.
- A pinned pearl has to meet the same rules as any other in its place.
- A REJECT that moves nothing doesn't count as a change to the draft, so another grader's CONFIRM gets `ERR rejected` and not `ERR changed`.
- A rejection goes by the pearls' names, so it still holds if one is removed and entered again.
- Any grader may change any draft. If another has changed it since you were shown it, your verdict gets `ERR changed` until you SHOW it again.
- A draft outlives its connection, and holds its pearls until it's confirmed or discarded.
- Trays and pearls are listed with shorter names first, so t2 comes before t10.
- The server closes a connection whose first line isn't a command, that sends a line of over 1,024 bytes, or that's idle for two hours. A later typo only gets `ERR unknown`.
