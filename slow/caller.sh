#!/bin/sh
# Releases README.md's example in a project of its own. That repeats the package's proofs, and one
# that only just passes here can fail there. Run it from the package's folder. It takes a few minutes.
set -e
package=$PWD
scratch=$(mktemp -d)
trap 'rm -rf "$scratch"' EXIT

stet new "$scratch/caller" tool empty
cd "$scratch/caller"
stet add "$package" local/unchecked
sed -n '/^```stet$/,/^```$/p' "$package/README.md" | grep -v '^```' > src/main.stet
sed -n '/^```text$/,/^```$/p' "$package/README.md" | grep -v '^```' > "$scratch/expected"
stet release
out/main | diff - "$scratch/expected"
