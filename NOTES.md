# Notes

## Rules that must always hold
1. A commit charges what its prepare counted, less what other commits reserved in between and is still reserved. That overlap goes back to the pool, so no page is paid for twice.
2. Once a commit succeeds, every page of its range is reserved, or was resident when it was prepared.
3. A commit is refused exactly when a truncate reached its range, a hole took a page that its prepare skipped, or its lease was revoked. So no reservation from before a truncate ever puts a page at or past the new size into that file's map.
4. Every reservation is settled exactly once, even after a failure, and after stopped work if it's a lease with a guard. An abort, a refused commit or a revoke returns its whole charge, and touches no other reservation. Only a lease can be revoked. Once a lease has ended, it leaves nothing in the pool, and a later call on it changes nothing and doesn't panic.
5. The charged count equals the number of reserved pages across all maps, and a file's ranges never overlap.
6. The charged, pending and kept pages together never exceed the pool's size. So a group can always get its minimum, even after a resize.
7. A range is refused for want of pages only if it doesn't fit in its file's room.
8. A prepare can't change what its lookup reports. It asks about a page once at most, and goes by that answer.
9. A truncate or a hole gives back exactly the reserved pages inside it, and touches no other file.
10. A file is in one group at most, and only a move changes which. A group's counts equal the sums for its files, stale reservations included, and its use never exceeds its cap.
11. Only a resize changes the size, and it changes nothing but the size and the free count. It sets exactly the size that was asked for, and is refused only if that would break rule 6.
12. A refused resize or change to the groups changes nothing. The first gives the smallest size that would do, and the second gives the first reason that applies, in README.md's order.
13. The package needs no permission, and a program that uses it can be released whether or not its lookup can panic.

## Other rules
- Ranges that touch are merged. An empty range reserves nothing, and an empty hole gives nothing back.
- A report leaves out the files that have no reserved page.
- A revoked lease's `Stale` is like any other, so its text says that the pages "were cut".
- The text of `Exhausted` names the cap if that sets the room. Otherwise it says "the 70 free pages not kept for other groups" if the room is less than the free count, and "the pool's 70 free pages" if it isn't.
- A refusal writes a count of pages as 1,000, where a report writes 1000.
