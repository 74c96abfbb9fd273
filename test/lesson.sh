#!/bin/sh
# Runs the whole comparison of layouts in an optimized build, where the shortcuts are taken at their
# real thresholds. The expected lines came from the simulator before it had any shortcuts.
set -e
cd "$(dirname "$0")/.."
stet build bench/lesson.stet -o tmp/lesson
tmp/lesson > tmp/lesson.out
head -n 24 tmp/lesson.out | diff test/lesson.expected -
