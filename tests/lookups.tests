// Lookups whose answers change, because pages are loaded and evicted while a prepare waits.

import regionmap { Exhausted, Pool, Receipt }
import tasks
import ./helpers { heap, range, reserve }

data Unanswered {}

// Nothing provides this port, so its answers are generated.
port Residency {
  has(page: Int) readonly within 1s -> yes | no
}

fn ask_the_port(page: Int) -> Bool {
  match Residency.has(page) {
    :yes => true
    :no => false
    else => fail Unanswered {}
  }
}

fn pages_answered(answer: Residency.has) -> List<Int> {
  Residency.has.calls.filter(call => call.result == answer).map(call => call.args.page)
}

type PoolSize = Int where 2 <= it <= 8

test "each unreserved page is asked about once, and that answer decides" (size: PoolSize) {
  var pool = Pool.new(size)
  reserve(edit pool, heap, 3, 5)
  before = pool.report()

  reservation = pool.prepare(heap, range(1, 7), ask_the_port) catch e {
    asked = Residency.has.calls.map(call => call.args.page)
    expect asked == [1, 2, 5, 6].first_items(asked.size) and pool.report() == before
    match e {
      Exhausted(_) => expect pages_answered(:no).size == before.free + 1
      Unanswered(_) => expect pages_answered(:yes).size + pages_answered(:no).size == asked.size - 1
    }

    return
  }

  absent = pages_answered(:no)
  expect reservation.counted == absent.size and pool.pending == absent.size
  expect pool.commit(reservation) == Receipt { added: absent.size, surplus: 0 }
  expect Residency.has.calls.map(call => call.args.page) == [1, 2, 5, 6]
  for page in 0..8 {
    expect pool.is_reserved(heap, page) == (page is 3 | 4 or absent.has(page))
  }
}

port Cache {
  has(page: Int) readonly -> Bool
  load(page: Int)
  evict(page: Int)
}

shared type Frames { resident: Set<Int> }

Frames is Cache {
  fn has(self, page: Int) -> Bool { @resident.has(page) }

  fn load(edit self, page: Int) { @resident.add(page) }

  fn evict(edit self, page: Int) { _ = @resident.swap_remove(page) }
}

// Reserves pages 0 to 3. The lookup takes 10 ms, so it looks at page 2 after 30 ms.
fn reserve_slowly(edit pool: Pool) {
  reservation = pool.prepare(heap, range(0, 4), page => {
    _ = tasks.sleep(10ms)
    Cache.has(page)
  })

  pool.commit(reservation)
}

test "a page that moves during a prepare is charged by what it was when it was asked about" {
  with Cache = Frames { resident: Set.of([0, 2]) } {
    var pool = Pool.new(10)
    _ = tasks.all(
      () => reserve_slowly(edit pool),
      () => {
        _ = tasks.sleep(25ms)
        for page in [0, 2] { Cache.evict(page) }
        for page in [1, 3] { Cache.load(page) }
      },
    )

    expect pool.ranges(heap) == [range(1, 3)] and pool.free() == 8

    // Page 0 was evicted after it was skipped, so it's only covered once it's prepared again.
    reserve_slowly(edit pool)
    expect pool.ranges(heap) == [range(0, 3)] and pool.free() == 7
  }
}
