#!/bin/sh
# test/extremes.py with the most pegs, without a lead-in and with one, which takes minutes.
# $PROGRAM is the built program.
set -eu

script=$(cd "$(dirname "$0")/../test" && pwd)/extremes.py
folder=$(mktemp -d)
trap 'rm -r "$folder"' EXIT
cd "$folder"
"$script" 201 0
"$script" 201 4
