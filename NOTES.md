# Notes

## Rules that must always hold
1. No pearl is promised to two pieces, and a confirmed piece is final: it's never changed or taken apart.
2. Going outward from the center of a strand, a pearl is never larger than the one before it.
3. Mirrored pearls, and the two pearls of a pair of earrings, are within the tolerance that I chose.
4. A pearl that I pinned stays in its place until I unpin it.
5. Two pearls that I rejected as neighbors are never confirmed side by side, and no proposal or repair leaves them so.
6. I confirm the piece that I was shown, and its picking list has each of its pearls once, under the right tray.
7. What the server has answered with OK survives a crash, and what it has refused changes nothing that's saved.
8. Once my STRAND, PAIR or INSPECT has been refused, I can't confirm or discard anything until I've been shown a piece again.
9. While a strand has a blend, no two neighbors in it are further apart in color than that, as a draft or confirmed.
10. A strand's blend changes only by a BLEND that's accepted.
11. The center that I named is at C until I unpin it.
12. Renaming never changes a pearl's tray, grades, place or pin.
13. No two pearls ever have the same name.
14. A RENAME never gives a removed pearl's rejections to another pearl.
15. When I REJECT or RENAME a pearl that I was shown in the draft under inspection, another grader's change never makes it land on a different pearl.
16. A strand that's plentiful in duller colors isn't missed because the most lustrous ones run out.

## Other rules
- The tolerance covers diameter, color and luster, each with its own limit. Mirrored pearls always have the same shape.
- Each pearl is within 0.5 mm of an even taper, which is worked out to the nearest 0.1 mm, and a strand's length is within the center pearl's diameter of the target. Length is the sum of the diameters, without knots or clasp.
- A strand always has a center pearl, so its count is odd. A strand with no taper is graduated too, with its largest pearls in the middle.
- The two ends of a strand aren't neighbors, for a rejection or a blend, since the clasp is between them. The two pearls of a pair are.
- A repair keeps the piece's size and number of places, even if a named center is unpinned and replaced. To change those, discard it and open another.
- A repair changes as few places as the search can find. That may be most of the strand, if a pin is far from its place's size, and there's no undo. If it changes no more of them, a pearl that's pinned to another place swaps with the one that was there.
- A pinned pearl has to meet the same rules as any other in its place. A PIN that would break the blend gets `ERR nomatch`, even if it's beside another pin.
- A blend sets a limit and no more. Within it, the search prefers luster, and doesn't try to keep the colors closer.
- A REJECT that moves nothing doesn't count as a change to the draft, so another grader's CONFIRM gets `ERR rejected` and not `ERR changed`. A different blend does count, even if no pearl moves, and the same blend again doesn't.
- A rejection is for good and for every piece, and can't be taken back. It goes by the pearls' names, so it still holds if one is removed and entered again.
- A renamed pearl's rejections go with it, and another pearl that takes its old name starts with none. They take no more of the quota than they did.
- In a data folder from an earlier release, a pearl may have been renamed to a removed pearl's name, and it keeps the rejections that it got that way. If the two had been rejected with each other, that holds between them again once it gives the name up.
- Any grader may change any draft. If another has changed it since you were shown it, your verdict gets `ERR changed` until you SHOW it again.
- A draft that has been put back just as you were shown it doesn't count as changed. It does if a different pearl now has one of its names, even one with the same tray and grades.
- A draft outlives its connection, and holds its pearls until it's confirmed or discarded. So two drafts can't be compared if they need the same pearl.
- Trays and pearls are listed with shorter names first, so t2 comes before t10.
- The server closes a connection whose first line isn't a command, that sends a line of over 1,024 bytes, or that's idle for two hours. A later typo only gets `ERR unknown`.
