#!/bin/sh
# Replays two sheets and the largest deck for every coin count, which takes a long while. Set PROGRAM
# to the built program's full path.
set -eu

replay=$(cd "$(dirname "$0")/../test" && pwd)/replay.py
folder=$(mktemp -d)
trap 'rm -r "$folder"' EXIT
cd "$folder"
for count in 4 5 6 7 8 9 10; do
  "$replay" "$count 1" "$count 2027" "$count 1 --deck 200"
done
