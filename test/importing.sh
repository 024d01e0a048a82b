#!/bin/sh
# Adds the package to a new program and releases that, as a user would. Such a release checks the
# generic code again, for the program's own items and just the calls that it makes. So it can fail
# though the package's proofs pass. slow/importing_each_call.sh does the same for each call.
set -eu

package=$PWD
work=$(mktemp -d)
trap 'rm -rf "$work"' EXIT

cd "$work"
stet new . tool empty
stet add "$package" local/excerpts

# The README's example, in a program that has to be proved to end.
echo 'must terminate' > src/main.stet
sed -n '/^```stet$/,/^```$/p' "$package/README.md" | grep -v '^```' >> src/main.stet
stet release
out/main > "$work/printed"
printf '%s\n' 'pearpear tree' 'apple, fig, plum' 'oak, tree' 'pearpear tree' 'true' |
  diff - "$work/printed"

# People copy the example, so it has to keep characters whole, whatever their size in bytes.
sed 's/pear/日éa𝄞/g' src/main.stet > "$work/wide"
cp "$work/wide" src/main.stet
stet run src/main.stet > "$work/printed_wide"
sed 's/pear/日éa𝄞/g' "$work/printed" | diff - "$work/printed_wide"

# A program's own claims can use the package's definitions, even by their former names.
cat > src/main.stet <<'END'
import local/excerpts { Excerpt, Sequence }

fn close(edit view: Sequence<Int>, excerpt: Excerpt) {
  claim if succeeds { (old view).has_excerpts() and not view.has_excerpt(excerpt) }
  claim if fails { view.has_excerpts_of(old view) }

  view.close(excerpt)
}

fn main() {
  var view = Sequence<Int>.new()
  view.show(view.add_source([1]), 0, 1)
  for excerpt in view.excerpts() { close(edit view, excerpt) }
}
END
stet check
