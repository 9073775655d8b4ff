#!/bin/sh
# A long price list's upset and report take seconds, and not minutes. This builds the program, since
# a .stet script isn't optimized.
set -e
folder=$(mktemp -d)
trap 'rm -rf "$folder"' EXIT
stet build tests/programs/price_list.stet -o "$folder/price_list"
timeout 90 "$folder/price_list"
