#!/bin/sh
# Adds the package to a new project, as a user would, and holds README.md to what happens there.
# It runs in the package's folder.
set -eu

package=$PWD
readme=$package/README.md
folder=$(mktemp -d)
trap 'rm -rf "$folder"' EXIT
cd "$folder"
stet new app tool empty > /dev/null
cd app

# A new panic, guard or loop changes this report, and README.md then has to account for it.
stet add "$package" local/regionmap > ../report 2>&1 || { cat ../report; exit 1; }
risks=$(sed -n 's/^It says that the package has \([^.]*\)\..*/\1/p' "$readme")
if ! grep -qF "has $risks." ../report; then
  echo "README.md explains \"$risks\", but the report is:"
  cat ../report
  exit 1
fi

sed -n '/^```stet$/,/^```$/p' "$readme" | grep -v '^```' > src/main.stet
sed -n '/^That prints:$/,/^demo/s/^    //p' "$readme" > ../expected
stet run > ../printed
diff ../expected ../printed
