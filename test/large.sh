#!/bin/sh
# Runs the programs in bench/ as optimized builds. A development build rechecks all of an IdMap's
# slots on each add, and so takes minutes at this size.
set -e

folder=$(mktemp -d)
trap 'rm -r "$folder"' EXIT

for bench in large opt_ins strikes hold_changes waiting_changes; do
  stet build "bench/$bench.stet" -o "$folder/$bench"
  timeout 30 "$folder/$bench"
done
