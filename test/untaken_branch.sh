#!/bin/sh
# The loop's two seconds are for an optimized build. A .stet script here would get a development
# build, which takes about four times as long, and can miss them on a slow machine.
set -e
stet build bench/untaken_branch.stet -o tmp/untaken_branch
tmp/untaken_branch
