#!/bin/sh
# Charts parts of long runs in an optimized build, which fails if that's slow. The checksum is of the
# text that was drawn when each chart listed the whole program.
set -e
cd "$(dirname "$0")/.."
stet build bench/charts.stet -o tmp/charts
tmp/charts > tmp/charts.out
test "$(cksum < tmp/charts.out)" = "2308582738 7037521"
