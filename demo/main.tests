import system { FakeLog, FakeStdout }

test "the demo accounts for every page" {
  var stdout = FakeStdout.new()
  code = with Console = edit stdout, Log = FakeLog.new() { main() }
  expect code == 0
  expect stdout.out.utf8_lossy() == """
    mapped 0..8, which took 6 pages
    mapped 12..20, which took 8 pages
    mapped 8..14, and 2 of its 6 pages were refunded
    the index couldn't be mapped, and 14 pages are still free
    refused: the range needs more than the pool's 14 free pages
    a hole gave back 2 pages
    a truncate gave back 4 pages
    pool of 32: 12 charged, 0 pending, 20 free, 2 surplus returned
    file 1: 0..2 4..9 11..16

    """
}
