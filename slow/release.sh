#!/bin/sh
# Releases programs that use the package, as their authors would, and checks what each one prints.
# A release proves some of the package's claims again for its own lookup, which takes about a
# minute, so this isn't in test/. Run it in the package's folder after a change to those claims.
set -eu

package=$PWD
folder=$(mktemp -d)
trap 'rm -rf "$folder"' EXIT
cd "$folder"
stet new app tool empty > /dev/null
cd app
stet add "$package" local/regionmap > ../report 2>&1 || { cat ../report; exit 1; }

cat > ../expected <<'END'
pool of 100: 6 charged, 0 pending, 94 free, 0 surplus returned
file 7: 0..2 4..8
END

# Takes a lookup, and the declaration that it needs, if any.
release() {
  cat > src/main.stet <<END
import local/regionmap { FileId, PageRange, Pool }

${2:-}

fn main() {
  var pool = Pool.new(100)
  resident: List<Bool> = [false, false, true, true, false, false, false, false]
  reservation = pool.prepare(FileId(7), PageRange { start: 0, end: 8 }, $1)
  pool.commit(reservation)
  Console.print("{pool.report()}")
}
END
  started=$(date +%s)
  stet release > ../report 2>&1 || { echo "not released: $1"; cat ../report; exit 1; }
  out/main | diff ../expected -
  echo "released in $(($(date +%s) - started)) s: $1"
}

release 'page => resident.get(page) else panic("no such page")'
release 'page => if page > 99 { panic("no such page") } else { resident[page] }'
release 'page => flag(resident, page)' \
  'fn flag(flags: [Bool], page: Int) -> Bool { flags.get(page) else panic("no such page") }'
release 'page => if page > 99 { panic("too far") } else { resident.get(page) else fail NoPage {} }' \
  'data NoPage {}'
release 'page => resident[page]'
