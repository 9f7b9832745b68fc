#!/bin/sh
# Runs the README's example as a user would, and checks that it doesn't owe the package's proofs.
set -eu

package=$PWD
program=$(mktemp -d)
trap 'rm -rf "$program"' EXIT
cd "$program"

stet new . tool empty
stet add "$package" games/liberties
rm -f src/main.tests
sed -n '/^```stet$/,/^```$/p' "$package/README.md" | grep -v '^```' > src/main.stet

# Users copy the examples, and a chase with no limit can hang their program.
if grep 'read_chase(' src/main.stet "$package/demo/main.stet" | grep -v 'max_moves: [0-9]'; then
  echo "An example reads a chase with no limit."
  exit 1
fi

stet run src/main.stet > printed
test "$(head -n 1 printed)" = "[1, 3, 6, 7, 8, 9]"
test "$(tail -n 5 printed | tr '\n' ,)" = "open,3 to 10,7 to 6,black wins,28 to 5,"

stet prove > report
if grep '^Proved .* claims' report; then
  echo "A program with no claims had to prove the package's. Is a 'proved require' on a pub fn?"
  exit 1
fi
