#!/bin/sh
# Replays two sheets and a deck for every coin count, which takes several minutes. Set PROGRAM to
# the built program's full path.
set -eu

replay=$(cd "$(dirname "$0")/../test" && pwd)/replay.py
folder=$(mktemp -d)
trap 'rm -r "$folder"' EXIT
cd "$folder"
for count in 4 5 6 7 8 9 10; do
  "$replay" "$count 1" "$count 2027" "$count 1 --deck 10"
done
