#!/bin/sh
# Tries --in-place on real modes, times, links and pipes. It runs in an empty folder.
set -eu

long='<svg><path d="M 0.50 0.50"/></svg>'
short='<svg><path d="M.5.5"/></svg>'

mkdir icons elsewhere
printf %s "$long" | tee icons/private.svg icons/shared.svg > elsewhere/target.svg
printf %s "$short" > icons/short.svg
chmod 600 icons/private.svg
chmod 775 icons/shared.svg
ln -s ../elsewhere/target.svg icons/link.svg
touch -t 200101010000 icons/short.svg
before=$(stat -c '%i %y' icons/short.svg)

"$PROGRAM" --svg --in-place icons/*.svg > printed 2> messages
[ ! -s printed ]
[ "$(tail -n 1 messages)" = 'total: 130 -> 112 bytes, saved 18 (13.8%)' ]
for file in icons/*.svg elsewhere/target.svg; do [ "$(cat "$file")" = "$short" ]; done
[ "$(stat -c %a icons/private.svg)" = 600 ]
[ "$(stat -c %a icons/shared.svg)" = 775 ]
[ "$(readlink icons/link.svg)" = ../elsewhere/target.svg ]
[ "$(stat -c '%i %y' icons/short.svg)" = "$before" ]
[ "$(ls -A icons | wc -l)" = 4 ]
[ "$(ls -A elsewhere)" = target.svg ]

# Only a regular file is read, so a pipe that has no writer doesn't hold up the rest.
mkfifo pipe
ln -s nowhere dangling
for other in pipe dangling icons /dev/null; do
  printf %s "$long" > last.svg
  code=0
  timeout 60 "$PROGRAM" --svg --in-place --quiet "$other" last.svg 2> messages || code=$?
  [ "$code" = 2 ]
  grep -q "^shorten: $other: " messages
  [ "$(cat last.svg)" = "$short" ]
done
[ -p pipe ]
[ ! -e nowhere ]

# No message is dropped or out of order, however many files there are.
mkdir many
for number in $(seq 1000 1999); do
  printf '<svg' > "many/$number-bad"
  printf %s "$short" > "many/$number-good"
done
code=0
"$PROGRAM" --svg --in-place many/* 2> messages || code=$?
[ "$code" = 1 ]
[ "$(grep -o 'many/[^:]*' messages)" = "$(printf '%s\n' many/*)" ]
