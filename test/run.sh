#!/bin/sh
# Tries the built program, $PROGRAM, on real files and pipes. It runs in an empty folder.
set -eu

printf 'M 10,10 L 20,10 L 20,20 Z\n' > icon
"$PROGRAM" icon -o icon
[ "$(cat icon)" = 'M10 10H20V20Z' ]

# A path comes out while the input is still open, and a pause isn't taken for its end.
mkfifo input output
timeout 60 "$PROGRAM" < input > output &
exec 3> input 4< output
echo 'M 0.50 0.50' >&3
read -r path <&4
[ "$path" = 'M.5.5' ]
echo 'M 1 1' >&3
read -r path <&4
[ "$path" = 'M1 1' ]
exec 3>&-
wait $!

code=0
"$PROGRAM" icon > /dev/full || code=$?
[ "$code" = 3 ]
