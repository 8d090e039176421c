#!/bin/sh
# Releases README.md's program for a caller who rules out crashes. Run it from the project's top.
set -eu
. test/new_program.sh

example "Ruling out crashes" > src/main.stet
grep -qx '  claim never panics' src/main.stet || { echo "README.md has no such program"; exit 1; }
stet release
out/main > printed
printf '%s\n' "key ' '" "key 'W'" "ELM" "ELM ROAD" "ELMWOOD DRIVE" | diff - printed
