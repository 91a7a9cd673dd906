#!/bin/sh
# Runs the benchmark's four files on all cores. It checks every byte, and this checks their indexes.
set -e
stet build bench/load.stet -o tmp/load
sizes=$(tmp/load | grep index)
[ "$sizes" = "  index 512 entries, 7335 bytes, 512 extents
  index 10753 entries, 102142 bytes, 10752 extents
  index 1536 entries, 36023 bytes, 1536 extents
  index 19817 entries, 15436364 bytes, 10000000 extents" ] || { echo "$sizes"; exit 1; }
