#!/bin/sh
# Times long replays from C++. It runs in the package's folder.
set -eu

lib=dist/replay_c
. test/cpp/build.sh

build test/cpp/replay.cpp
dist/replay
