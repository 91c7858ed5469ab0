#!/bin/sh
# test/extremes.py with the most pegs, which takes over a minute. $PROGRAM is the built program.
set -eu

script=$(cd "$(dirname "$0")/../test" && pwd)/extremes.py
folder=$(mktemp -d)
trap 'rm -r "$folder"' EXIT
cd "$folder"
"$script" 201
