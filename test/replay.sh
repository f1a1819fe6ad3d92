#!/bin/sh
# Times long replays from C++. It runs in the package's folder.
set -eu

lib=dist/replay_c
. hosts/cpp/build.sh

build replay
dist/replay
