#!/bin/sh
# Adds the package to a new project, as a user would, and holds README.md to what happens there.
# It runs in the package's folder.
set -eu

package=$PWD
readme=$package/README.md
folder=$(mktemp -d)
trap 'rm -rf "$folder"' EXIT
cd "$folder"
stet new app tool empty > /dev/null
cd app

# A new panic, guard or loop changes this report, and README.md then has to account for it.
stet add "$package" local/regionmap > ../report 2>&1 || { cat ../report; exit 1; }
risks=$(sed -n 's/^It says that the package has \([^.]*\)\..*/\1/p' "$readme")
if ! grep -qF "has $risks." ../report; then
  echo "README.md explains \"$risks\", but the report is:"
  cat ../report
  exit 1
fi

# Each example has to run as it's shown, and print the indented lines that follow it.
awk '
  /^```stet$/ { count += 1; in_code = 1; next }
  /^```$/ { in_code = 0 }
  in_code { print > ("../example" count ".stet"); next }
  /^    / { print substr($0, 5) > ("../example" count ".expected") }
' "$readme"

for example in ../example*.stet; do
  cp "$example" src/main.stet
  stet run > ../printed
  diff "${example%.stet}.expected" ../printed
done
