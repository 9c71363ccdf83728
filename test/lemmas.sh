#!/bin/sh
# Checks that each lemma is proved as it's stated, for lists and numbers of any size.
#
# Here, a lemma still passes if it's only proved for values that code can hold. In a project that
# adds the package, that isn't enough, and a program that relies on the lemma can't be released.
set -e
report=$(stet prove --thorough -v 2>&1) || { printf '%s\n' "$report"; exit 1; }
if printf '%s\n' "$report" | grep 'for values that code can hold'; then
  echo "Add steps to these lemmas, or to those that they use, until that limit is gone."
  exit 1
fi
