#!/bin/sh
# Follows the README as a user would, and checks that their program doesn't owe the package's proofs.
set -eu

# The README's commands make a folder beside the package, so they run in a copy of it.
source=$PWD
scratch=$(mktemp -d)
trap 'rm -rf "$scratch"' EXIT
mkdir "$scratch/liberties"
cp -R ./*.stet src "$scratch/liberties"
cd "$scratch/liberties"

# Prints one of the README's blocks, given its language and its place among those, from 1.
block() {
  awk -v fence="\`\`\`$1" -v wanted="$2" '
    $0 == "```" { inside = 0 }
    inside { print }
    $0 == fence && ++seen == wanted { inside = 1 }
  ' "$source/README.md"
}

eval "$(block sh 1)"

examples=$(grep -c '^```stet$' "$source/README.md")
for example in $(seq "$examples"); do
  block stet "$example" > src/main.stet

  # Users copy the examples, and a chase with no limit can hang their program.
  if grep 'read_chase(' src/main.stet "$source/demo/main.stet" | grep -v 'max_moves: [0-9]'; then
    echo "An example reads a chase with no limit."
    exit 1
  fi

  eval "$(block sh 2)" > printed
  block text "$example" | diff - printed

  stet prove > report
  if grep '^Proved .* claims' report; then
    echo "A program with no claims had to prove the package's. Is a 'proved require' on a pub fn?"
    exit 1
  fi
done
