# Reviews

## 2027-01-07, at 94cb459
No wrong count, map or refusal turned up. One promise about reservations doesn't hold.

### Bug: a cancel or a limit can lose a reservation, though nothing panics
**Input.** Put a pool of 100 behind a shared port, as tests/tasks.tests does, and let `prepare` ask for pages 0..4. `long_work` computes for some seconds.

```stet
_ = tasks.within(10ms, () => {
  tasks.isolated(limits: tasks.Limits { stop_after_cancel: 100ms }, () => {
    reservation = Memory.prepare()
    long_work()
    Memory.abort(reservation)
  }) catch e { Console.print("{e.reason}") }
})
Console.print("{Memory.report()}")
```

**Right answer.** 0 pending and 100 free. SPEC.md has every reservation finished "on every path, including errors". NOTES.md's rule 3 "covers failures and cancels", and README.md said "A failure or a cancel can't lose a reservation".

**What it did.** It compiled, and printed "the work was canceled" and then "pool of 100: 0 charged, 4 pending, 96 free, 0 surplus returned". The reservation is gone, so no call can free those pages. The same 4 pages were lost:
- under a CPU limit of 50 ms, with no cancel. Stet's servers put a CPU limit on each request by default.
- with README.md's recipe, which holds the reservation outside a `tasks.isolated` that has no limits, when the whole ran under a CPU limit of 500 ms. With 50 ms on the inner call, the abort ran.
- under a memory limit of 1 MiB, with no cancel.
- with no limits at all, when the canceled work kept sleeping in a loop and Stet stopped it after 5 s.

Nothing was lost when the reservation was held outside the limited work, or when canceled work ran to its end. README.md now gives this gap. NOTES.md's rule 3 still doesn't.

### For the owner to decide
README.md or NOTES.md already named all but the second. Each was tried.
1. **A panic loses a reservation** in the same way, and its pages stay pending for good.
2. **A lookup that panics behind a shared port ends the whole program,** with exit code 101, even inside `tasks.isolated`. So does giving that port another pool's reservation. README.md advises both the port and `tasks.isolated`, and now warns of this.
3. **A resident page has nothing set aside.** In a pool of 4, reserve 0..4 of file 7 while they're resident. Another file can then take all 4, or the pool can shrink to 0. If one of those pages is evicted, preparing it again is refused.
4. **A late commit refills a hole.** Prepare 0..4 twice, commit one, punch 0..4, and commit the other. It succeeds, and the 4 pages are charged again. After a truncate it would be stale.
5. **Another pool can accept a reservation without warning.** Two new pools each prepare 0..4 of file 7, and the first truncates the file to 0. Its stale reservation then commits in the second pool, and adds 4 pages there.
6. **Open reservations that overlap are each charged in full.** In a pool of 10 with 0..6 open, preparing 0..6 again is refused, though the two need only 6 pages.
7. **A shrink won't give up kept pages.** An empty pool of 100 with a minimum of 30 refuses size 10. This is NOTES.md's open question.
8. **A deleted file stays in its group.** After a truncate to 0, a new file with that number is under the old cap, and the group can't be removed.
9. **Two slow cases.** With 100,000 reservations open, 10,000 truncates of another file took 3.8 s. A prepare of a billion resident pages took 1.9 s, and the pool's size doesn't bound that.

### What else was tried
All of it was from a separate project that added the package, as a user would.
- 1.8 million random calls of every kind that changes a pool, against a new model in Python. It compared each answer, each refusal and the reports' text, with up to 7,305 ranges in a file, at offset 0 and just below the largest offset. All matched.
- The largest size, minimum, cap, offset, file id and group id, and empty ranges. All were right. A refusal writes "1,200 pages" where a report writes "1200".
- Times at 250,000 and a million: descending and sliding ranges, moving a fragmented file, holes under a fragmented reservation, file ids that differ only in their high bits, and calls after a burst of files or reservations. Each grew about in step, and took under a second.
- Losing a reservation through `clear`, `map`, a Map's entry, `break`, `tasks.map`, `race` or `within`, forging a reservation or a pool with `..`, and a lookup that edits a shared pool. The compiler refused each.
