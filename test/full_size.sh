#!/bin/sh
# Runs bench/full_size.stet as an optimized build. As a script of its own it wouldn't be one, and
# would take over two minutes.
set -eu

stet build bench/full_size.stet
tmp/full_size
