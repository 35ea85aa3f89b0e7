# Notes

## Open questions
- **What is a segment list?** SPEC.md names no format. It's taken to be an HLS media playlist whose
  segments are dated by `EXT-X-PROGRAM-DATE-TIME`.
- **Do both servers date the same moment alike?** They have to. The bytes are opaque and the numbers
  differ, so the date is all that identifies a moment. A server with a wrong clock isn't noticed.
- **Do boundaries "agree" where one server lists nothing?** Here they do. Otherwise a main server
  that died on a boundary of its own would cost the rest of the game. Whatever lies between the last
  segment of one server and the first of the other is reported as a gap.
- **How long is the broadcast?** From the first moment that either server was seen to list, to the
  last. What slid off both lists before the command started isn't known, and isn't counted.
- **What if only one server marks a break?** It's a break.

## Rules that must always hold
1. No moment of play appears twice or out of order.
2. The recording changes server only where the two agree on a boundary: never in the middle of a
   segment that either has listed.
3. Recorded time, omitted breaks and reported gaps add up to the broadcast's length, to the
   millisecond.
4. What the timeline calls recorded is on the disk, whole, and is the footage of that moment.
5. Play is never thrown away as a commercial, and a lost moment is never passed off as one.
6. Trouble at one server doesn't cost play that the other can supply.
