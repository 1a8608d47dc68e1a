#!/bin/sh
# Runs the commands in README.md's console blocks, and checks that they print just what it shows.
set -eu

project=$(dirname "$0")/..
cp -R "$project/examples" examples
mkdir tmp
ln -s "$PROGRAM" tmp/main

sed -n '/^```console$/,/^```$/p' "$project/README.md" | grep -v '^```' > shown
sed -n 's/^\$ //p' shown | while read -r command; do
  echo "\$ $command"
  sh -c "$command" 2>&1 || echo "The exit code was $?."
done > printed

diff shown printed
[ -s tmp/2028-again/record.txt ]
