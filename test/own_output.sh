#!/bin/sh
# Sends the output to the file that's being read. It runs in an empty folder.
set -eu
ulimit -f 10000  # This stops a run that reads its own output.

yes 'M 1 1 L 2 2' | head -n 20000 > long
yes 'M1 1 2 2' | head -n 20000 > short
tail -n +2 short > rest
cat long short > both
: > f
ln f hard
ln -s f link

shorten() { timeout 20 "$PROGRAM" --quiet "$@"; }
shorten_rest() { read -r line; shorten "$@"; }

# Takes an exit code, a file that f has to match apart from any message, and a command.
check() {
  cp long f
  code=0
  eval "$3" 2> messages || code=$?
  if [ "$code" != "$1" ] || ! grep -v '^shorten: ' f | cmp -s - "$2"; then
    echo "$3: exited with $code, and left $(wc -c < f) bytes"
    exit 1
  fi
}

for output in '>> f' '>> hard' '-o - >> f' '-o /dev/stdout >> f' '-o /dev/fd/1 >> f' \
  '-o link >> f' '-o /dev/stderr 2>> f'
do
  for input in 'shorten f' 'shorten link' 'shorten < f' 'shorten /dev/fd/3 3<> f'; do
    check 0 both "$input $output"
  done
  for input in 'shorten_rest < f' 'shorten_rest - < link' 'shorten <> f'; do
    check 2 long "$input $output"
    grep -q '^shorten: the output would be read back as input$' messages f
  done
done

mkfifo pipe
check 2 long 'shorten <> pipe >&0'
check 2 long 'shorten pipe -o pipe'

# None of these reads its own output.
check 0 rest 'shorten_rest < long > f'
check 0 rest 'shorten_rest -o f < f'
check 0 rest 'shorten_rest -o link < f'
check 0 rest 'shorten_rest -o f < f >> f'
check 0 long 'shorten_rest -o other < f >> f'
check 0 long 'shorten_rest < f > other 2>> f'
check 0 both 'cat long | shorten >> f'
check 0 long 'shorten <> /dev/null >&0'
