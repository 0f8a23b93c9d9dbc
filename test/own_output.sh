#!/bin/sh
# Sends the output to the file that's being read. It runs in an empty folder.
set -eu
ulimit -f 10000  # This stops a run that reads its own output.

yes 'M 1 1 L 2 2' | head -n 20000 > long

cp long f
code=0
{ read -r line; "$PROGRAM"; } < f >> f || code=$?
[ "$code" = 2 ]
cmp f long
