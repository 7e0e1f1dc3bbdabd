#!/bin/sh
# Runs bench/large.stet as an optimized build. A development build rechecks all of an IdMap's slots
# on each add, and so takes minutes at this size.
set -e

folder=$(mktemp -d)
trap 'rm -r "$folder"' EXIT

stet build bench/large.stet -o "$folder/large"
timeout 30 "$folder/large"
