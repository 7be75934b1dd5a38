#!/bin/sh
# Checks that each claim is proved just as it's written.
#
# A proof's lists and numbers have no limit. If a lemma needs one that it doesn't `require`, Stet
# passes it here "for values that code can hold", but may refuse it in a program that imports the
# package. slow/outside_user.sh shows that directly, but takes too long for the gate.
set -eu

verdicts=$(stet prove -v 2>&1) || { echo "$verdicts"; exit 1; }
if echo "$verdicts" | grep 'for values that code can hold'; then
  echo "An importer may not be able to prove those. Give each the limit that it needs." >&2
  exit 1
fi
