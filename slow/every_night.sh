#!/bin/sh
# Deals every night of every act, and checks that following the prompter wins it within par.
set -eu
cd "$(dirname "$0")/.."

for act in rehearsal matinee premiere gala; do
  for first in $(seq 1 91 1001); do
    stet eval site/src/rules/advice.stet \
      "for night in $first..$first + 91 { expect wins_within_par(:$act, night) }"
  done
done
echo "Every night can be won within par."
