#!/bin/sh
# Runs each example in README.md in a project of its own, as a newcomer would. It has to print just
# what the text block after it shows.
set -e
package=$PWD
project=$(mktemp -d)
trap 'rm -rf "$project"' EXIT
cd "$project"
cp "$package/package.stet" .
stet add "$package" lab/manywriters > /dev/null

# Prints one of the blocks of a kind, counting from 1.
block() {
  awk -v fence='```'"$1" -v wanted="$2" '
    $0 == "```" { inside = 0 }
    inside { print }
    $0 == fence { inside = (++seen == wanted) }
  ' "$package/README.md"
}

examples=$(grep -c '^```stet$' "$package/README.md")
for number in $(seq "$examples"); do
  block stet "$number" > main.stet
  block text "$number" > shown.txt
  stet run main.stet > printed.txt
  diff shown.txt printed.txt
done
