# Notes

## Rules that must always hold
1. A commit charges what its prepare counted, less what other commits reserved in between and is still reserved. That overlap goes back to the pool, so no page is paid for twice.
2. Once a commit succeeds, every page of its range is reserved, or was resident when it was prepared.
3. Every prepared reservation is committed or aborted, exactly once, and an abort returns its whole charge. That covers failures. It covers stopped work too (a panic, a limit, or running on after a cancel) if the reservation is a lease with a guard, as README.md shows.
4. The charged count equals the number of reserved pages across all maps.
5. The pool never promises more pages than it has, and refuses a range only if it doesn't fit in its file's room. That's the free pages less those kept for other groups, but no more than its own group's cap less its use.
6. A file's ranges never overlap.
7. A truncate or a hole gives back exactly the reserved pages inside it, and touches no other file.
8. A pool that's only given its own reservations accepts each of them, whatever calls came in between.
9. A prepare can't change what its lookup reports. It asks about a page once at most, and goes by that answer.
10. After a truncate, no reservation that was prepared before it ever puts a page at or past the new size into that file's map.
11. A commit is refused only if a truncate reached its range, a hole took a page that its prepare skipped, or its lease was revoked. The whole charge then goes back. Groups never make a commit fail.
12. A group can always get its minimum: a prepare that leaves its use at or below the minimum is never refused for want of pages. So no more pages are ever kept than are free, even after a resize.
13. No group's use ever exceeds its cap, and its counts always equal the sums for its files, stale reservations included.
14. A file is in one group at most, and only a move changes which. Its charged and pending pages go with it.
15. A refused change to the groups changes nothing, and gives the first reason that applies, in README.md's order.
16. Only a resize changes the size. Afterward the size is exactly what was asked for, or the call was refused and nothing changed. It's refused only below `charged + pending + kept`, and gives that as the smallest size. So a shrink never gives up pages that are kept for a group.
17. A resize changes nothing but the size and the free count. So it never takes a page from a file or an open reservation, even a stale one, and never makes a commit fail.
18. Revoking an open lease is an ordinary abort of it, even if it's stale, and touches no other reservation. A plain reservation can't be revoked.
19. No charge comes back twice. Once a lease has ended, revoking or aborting it changes nothing, and committing it fails as stale. None of those panics.
20. A lease that has ended leaves nothing in the pool, so it can't slow a later call.
21. The package needs no permission.
22. Whether a lookup can panic makes no difference to whether its program can be released.

## Other rules
- An open reservation's charge is counted as `pending`, apart from `charged`, and its commit moves it there. So `charged + pending + free` is always the pool's size.
- A resident page that prepare skipped doesn't join the map. If it's later evicted, nothing is reserved for it, and a fault on it can find the pool empty unless the caller prepares it again.
- A commit whose skipped page was cut fails as stale, and never charges more than its prepare counted.
- A pool has no id. So a pool can't tell its own reservation from another pool's with the same serial number, file, range and count. A caller who swaps such a pair reserves the pages in the wrong pool, with no warning.
- Another pool's lease or ticket panics as its reservation would, unless this pool has already ended a reservation with that serial number. It then passes for a lease that was revoked.
- A revoked lease's `Stale` is like any other, so its text says that the pages "were cut".
- About one open reservation for each task is the expected use, so they have no index, and each truncate, hole or move of a file looks at them all.
- Two open reservations that overlap are each charged in full until one is committed, so a nearly full pool can refuse the second.
- Ranges that touch are merged. An empty range reserves nothing, and an empty hole gives nothing back.
- A report lists files in order of id, and leaves out those with no reserved page.
- `surplus_returned` counts only what commits refunded for overlap, and not aborts, refused commits or holes.
- `Exhausted` gives the room in its field `free`. Its text names the cap if that sets the room. Otherwise it says "the 70 free pages not kept for other groups" if the room is less than the free count, and "the pool's 70 free pages" if it isn't.
- The number of groups, and of files in a group, doesn't affect the time of a prepare, commit, abort, hole or truncate, beyond a lookup in a hash map.
- A resize takes the same time however many files, groups and open reservations there are.
