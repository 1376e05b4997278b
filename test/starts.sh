#!/bin/sh
# Checks how long runs take to start and resume, which needs an optimized build.
set -e
work=$(mktemp -d)
trap 'rm -r "$work"' EXIT

stet build bench/starts.stet -o "$work/starts"
"$work/starts"
