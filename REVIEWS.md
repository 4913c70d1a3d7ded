# Reviews

## 2027-01-07, at 94cb459
No wrong count, map or refusal turned up. One promise about reservations doesn't hold.

### Bug: a cancel or a limit can lose a reservation, though nothing panics
**Input.** Put a pool of 100 behind a shared port, as tests/tasks.tests does, and let `prepare` ask for pages 0..4. `long_work` computes for some seconds.

```stet
_ = tasks.within(10ms, () => {
  tasks.isolated(limits: tasks.Limits { stop_after_cancel: 100ms }, () => {
    reservation = Memory.prepare()
    long_work()
    Memory.abort(reservation)
  }) catch e { Console.print("{e.reason}") }
})
Console.print("{Memory.report()}")
```

**Right answer.** 0 pending and 100 free. SPEC.md has every reservation finished "on every path, including errors". NOTES.md's rule 3 "covers failures and cancels", and README.md said "A failure or a cancel can't lose a reservation".

**What it did.** It compiled, and printed "the work was canceled" and then "pool of 100: 0 charged, 4 pending, 96 free, 0 surplus returned". The reservation is gone, so no call can free those pages. The same 4 pages were lost:
- under a CPU limit of 50 ms, with no cancel. Stet's servers put a CPU limit on each request by default.
- with README.md's recipe, which holds the reservation outside a `tasks.isolated` that has no limits, when the whole ran under a CPU limit of 500 ms. With 50 ms on the inner call, the abort ran.
- under a memory limit of 1 MiB, with no cancel.
- with no limits at all, when the canceled work kept sleeping in a loop and Stet stopped it after 5 s.

Nothing was lost when the reservation was held outside the limited work, or when canceled work ran to its end. README.md now gives this gap. NOTES.md's rule 3 still doesn't.

### For the owner to decide
README.md or NOTES.md already named all but the second. Each was tried.
1. **A panic loses a reservation** in the same way, and its pages stay pending for good.
2. **A lookup that panics behind a shared port ends the whole program,** with exit code 101, even inside `tasks.isolated`. So does giving that port another pool's reservation. README.md advises both the port and `tasks.isolated`, and now warns of this.
3. **A resident page has nothing set aside.** In a pool of 4, reserve 0..4 of file 7 while they're resident. Another file can then take all 4, or the pool can shrink to 0. If one of those pages is evicted, preparing it again is refused.
4. **A late commit refills a hole.** Prepare 0..4 twice, commit one, punch 0..4, and commit the other. It succeeds, and the 4 pages are charged again. After a truncate it would be stale.
5. **Another pool can accept a reservation without warning.** Two new pools each prepare 0..4 of file 7, and the first truncates the file to 0. Its stale reservation then commits in the second pool, and adds 4 pages there.
6. **Open reservations that overlap are each charged in full.** In a pool of 10 with 0..6 open, preparing 0..6 again is refused, though the two need only 6 pages.
7. **A shrink won't give up kept pages.** An empty pool of 100 with a minimum of 30 refuses size 10. This is NOTES.md's open question.
8. **A deleted file stays in its group.** After a truncate to 0, a new file with that number is under the old cap, and the group can't be removed.
9. **Two slow cases.** With 100,000 reservations open, 10,000 truncates of another file took 3.8 s. A prepare of a billion resident pages took 1.9 s, and the pool's size doesn't bound that.

### What else was tried
All of it was from a separate project that added the package, as a user would.
- 1.8 million random calls of every kind that changes a pool, against a new model in Python. It compared each answer, each refusal and the reports' text, with up to 7,305 ranges in a file, at offset 0 and just below the largest offset. All matched.
- The largest size, minimum, cap, offset, file id and group id, and empty ranges. All were right. A refusal writes "1,200 pages" where a report writes "1200".
- Times at 250,000 and a million: descending and sliding ranges, moving a fragmented file, holes under a fragmented reservation, file ids that differ only in their high bits, and calls after a burst of files or reservations. Each grew about in step, and took under a second.
- Losing a reservation through `clear`, `map`, a Map's entry, `break`, `tasks.map`, `race` or `within`, forging a reservation or a pool with `..`, and a lookup that edits a shared pool. The compiler refused each.

## 2027-01-07, second review, at c6a9ba9
This one looked where the first didn't: releasing a program that uses the package, memory over a long run, and more ways around the compiler's checks. It found one new bug. The first review's bug and gaps still stand, as no code has changed.

### Bug: a program can't be released if its lookup has a `panic` in it
**Input.** Add the package to a new project, as README.md says, and run `stet release` on this. The panic is never reached.

```stet
import local/regionmap { FileId, PageRange, Pool }

fn main() {
  var pool = Pool.new(100)
  file = FileId(7)
  range = PageRange { start: 0, end: 8 }
  resident: List<Bool> = [false, false, true, true, false, false, false, false]
  reservation = pool.prepare(file, range, page => resident.get(page) else panic("no such page"))
  pool.commit(reservation)
  Console.print("{pool.report()}")
}
```

**Right answer.** The release passes. SPEC.md asks for a package that other programs import, with the caller's own lookup, and `else panic` is the usual way to unwrap in Stet. README.md says "The proofs cover any lookup", and doesn't rule this one out. The program makes no claim of its own, and `stet run` and `stet build` both give the right 6 charged pages.

**What it did.** After about two minutes it built nothing, and blamed a line that the caller doesn't own:

    deps/local.regionmap/regionmap.stet:43: not proved: `Pool.prepare` couldn't be proved to preserve it.
      It couldn't prove `@pending == @holds.values().sum(hold => hold.counted.size)`.
    release: FAILED: the claim at deps/local.regionmap/regionmap.stet:43 isn't proved.

`stet prove` in that project fails too. Both say that the cause may be "a type, a function or a provider that you give it", but don't name the lookup or its panic.
- It failed in the same way with `if page > 99 { panic("no") }` in the lookup, with the panic in a helper, with a lookup that can both fail and panic, and with one such lookup among others.
- It passed with `resident[page]`, or with `else fail NoSuchPage {}`, so a caller has a way around it. It also passed when the lookup that panics called a port too.
- The package's own `stet release` passes, and so does `stet prove deps` in a project with no such lookup. test/add.sh only runs its callers, and never releases one.

### For the owner to decide
1. **A caller's first release takes about a minute,** even for README.md's short examples, since it proves some of the package's claims again. A new kind of lookup took up to 93 s. README.md doesn't mention this.
2. **A caller can't put a `Report` or a `PageRange` in a type that `is Json`.** The compiler asks for lines that only the package can add. So a status page or a settings file has to copy the fields into types of its own.

### What else was tried
- Releasing README.md's four examples, a caller with a claim of its own, and one that shares a pool among tasks under `must only panic explicitly`. All passed.
- Releasing lookups that read a bitmap, a file, a port or another pool, or that log, sleep, loop, recurse, answer at random or fail, even with `Exhausted`. All passed.
- Memory. Ten million files and groups that came and went, and 20 million random reserves and holes in one file, each stayed within 13 MB. 4,000 files that were each split into 10,000 ranges and then truncated to a page took 24 MB, and a million one-page files took 172 MB.
- Times. A million files in one group were reserved, reported and turned into text in 0.7 s. Refusing a range of 2^40 pages in a pool of a million took 0.2 ms.
- Losing or forging a reservation through `Box`, `Frozen`, a queue, an overwritten optional, a dropped provider or `Bytes`, copying a pool through `Frozen` or `List.filled`, and lookups that write shared words or call their own pool's port. The compiler refused each.
- A reservation that's handed to a port whose call is late or canceled, a cancel during a lookup, and resident or empty ranges under a cap of 0. Nothing was lost, and the counts were right.
