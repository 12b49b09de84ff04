#!/bin/sh
# Adds the package to a new program, and releases that. Run it from the package's folder.
#
# Because of `must not panic`, a program that uses the package proves many of its claims again,
# without the package's proofs/ folder. So a proof that only just passes here can stop its release.
set -eu

package=$PWD
program=$(mktemp -d)
trap 'rm -rf "$program"' EXIT
cd "$program"

stet new . tool empty >/dev/null
stet add "$package" local/columns >added.txt 2>&1
if grep -E 'panic|guard|terminate' added.txt; then
  echo "A program that adds the package shouldn't be warned of these."
  exit 1
fi

# The first example in the README.
awk '/^```stet/ { is_code = 1; next } /^```/ && is_code { exit } is_code' "$package/README.md" >src/main.stet
stet release --fresh

printf '%s\n' 'fig   blackcurrant  lime  plum' 'kiwi  gooseberry    pear' >expected.txt
out/main | diff expected.txt -
