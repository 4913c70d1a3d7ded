# Notes

## Open questions about the spec
1. **Is an open reservation part of the charged count?** The spec says that prepare charges the pool, and also that the charged count *always* equals the pages in the maps, which a prepared range hasn't joined yet. Here prepare's charge is counted apart, as `pending`, and commit moves it to `charged`. So `charged + pending + free` is always the pool's size.
2. **Does a resident page join the map?** The spec says that it counts as reserved, so it isn't charged, and that commit adds the range to the map. If the whole range were added, the maps would hold more pages than were charged, and a truncate would give back pages that the pool never paid. Here commit adds the range less the resident pages that prepare skipped. So if one of those is later evicted, nothing is reserved for it, and a fault on it can find the pool empty unless the caller prepares it again.
3. **What if a hole is punched between prepare and commit?** The spec doesn't say. If the hole takes a page that prepare skipped, as already reserved or resident, the charge no longer covers the range. Charging more would break the spec's rule, and succeeding would let a later fault find the pool empty. Here that commit fails, the whole charge goes back, and the caller prepares again.
4. **Should a pool recognize every other pool's reservations?** It can't tell its own from another pool's with the same serial number, file, range and count, and two pools that get the same calls make just such pairs. A caller who swaps a pair, committing one and aborting the other, reserves the pages in the wrong pool with no warning. A random id for each pool would settle that, but every importer would then have to grant the package `Random`. So would an id that the caller passes to `Pool.new`, if callers keep them distinct. Here a pool has no id.

## Rules that must always hold
1. A commit charges what its prepare counted, less what other commits reserved in between and is still reserved. That overlap goes back to the pool, so no page is paid for twice.
2. Once a commit succeeds, every page of its range is reserved, or was resident when it was prepared.
3. Every prepared reservation is committed or aborted, exactly once, and an abort returns its whole charge. That covers failures and cancels, but not a panic.
4. The charged count equals the number of reserved pages across all maps.
5. The pool never promises more pages than it has, and refuses a range only if it doesn't fit.
6. A file's ranges never overlap.
7. A truncate or a hole gives back exactly the reserved pages inside it, and touches no other file.
8. A pool that's only given its own reservations accepts each of them, whatever calls came in between.
9. A prepare can't change what its lookup reports. It asks about a page once at most, and goes by that answer.
10. After a truncate, no reservation that was prepared before it ever puts a page at or past the new size into that file's map.
11. A commit is refused only if a truncate reached its range, or a hole took a page that its prepare skipped. The whole charge then goes back.

## Other rules
- About one open reservation for each task is the expected use, so they have no index, and each truncate or hole looks at them all.
- Two open reservations that overlap are each charged in full until one is committed, so a nearly full pool can refuse the second.
- Ranges that touch are merged. An empty range reserves nothing, and an empty hole gives nothing back.
- A report lists files in order of id, and leaves out those with no reserved page.
- `surplus_returned` counts only what commits refunded for overlap, and not aborts, refused commits or holes.
