#!/bin/sh
# Talks to the built program, $PROGRAM, through real pipes. Each answer is read before the next
# message is sent, so a program that held its output back would time out.
set -eu

printf 'street,district\nMain St,Northside\nMaine St,Docks\n' > streets.csv
mkfifo messages speech
timeout 20 "$PROGRAM" streets.csv < messages > speech &
exec 3> messages 4< speech

expect_answer() {
  printf "$1\n" >&3
  IFS= read -r answer <&4 || { echo "no answer to '$1'"; exit 1; }
  [ "$answer" = "$2" ] || { echo "'$1': expected '$2', but got '$answer'"; exit 1; }
}

expect_answer '1' 'one'
expect_answer '4/12 Main St' 'unit four, number one two, Main Street, spelled M A I N, in Northside'
expect_answer '12 4' 'one two, then four'

exec 3>&-
wait $!
