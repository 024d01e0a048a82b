#!/bin/sh
# proved.stet only rules out a crash in the calls that it makes, so it has to make every one.
# Each needs an arm in `Read.make` or `Call.make`, for a case that has the call's name.
set -eu

calls=$(sed -n 's/^pub fn Sequence\.\([a-z0-9_]*\).*/\1/p' excerpts.stet sequence/*.stet)
test -n "$calls"

for call in $calls; do
  if ! grep -q "^ *:$call\(([^)]*)\)\{0,1\} => .*\.$call(" proved.stet; then
    echo "proved.stet doesn't claim that $call can't panic" >&2
    exit 1
  fi
done
