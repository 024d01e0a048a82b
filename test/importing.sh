#!/bin/sh
# Adds the package to a new program and releases that, as a user would. Such a release checks the
# generic code again for the program's own items, so it can fail though the package's proofs pass.
set -eu

package=$PWD
work=$(mktemp -d)
trap 'rm -rf "$work"' EXIT

cd "$work"
stet new . tool empty
stet add "$package" local/excerpts

expect_release_prints() {
  stet release
  out/main > "$work/printed"
  printf '%s\n' "$@" | diff - "$work/printed"
}

# The README's example.
sed -n '/^```stet$/,/^```$/p' "$package/README.md" | grep -v '^```' > src/main.stet
expect_release_prints 'pearpear tree' 'apple, fig, plum' 'oak, tree'
