#!/bin/sh
# Runs the built program, $PROGRAM, on a big city's list, with many messages and one huge line.
set -eu

awk 'BEGIN {
  n = split("al ber cot dan el fox gra hol ing jun kel lor mar nor ox pen ros sut tor wen", part, " ")
  split("St Rd Ave Dr Ct Ln Pl", type, " ")
  print "street,district"
  for (i = 0; i < 50000; i++) {
    name = ""
    for (rest = i + n; rest > 0; rest = int(rest / n)) name = name part[rest % n + 1]
    print name " " type[i % 7 + 1] ",Ward " i % 40
  }
  print "Main St,Northside"
  print "Maine St,Docks"
}' > streets.csv

awk -F, 'NR > 1 { print "fall " NR " " $1 " Apt 4" }' streets.csv > messages
timeout 60 "$PROGRAM" streets.csv < messages > speech
[ "$(grep -c '^fall, number .*, apartment four$' speech)" = 50002 ]

awk 'BEGIN { for (i = 0; i < 50000; i++) printf "4/12 Main St "; print "" }' > long
timeout 60 "$PROGRAM" streets.csv < long > speech
[ "$(wc -l < speech)" -eq 1 ]
[ "$(grep -o 'unit four, number one two, Main Street, spelled M A I N' speech | wc -l)" -eq 50000 ]

awk 'BEGIN { for (i = 0; i < 100000; i++) printf "bad"; print " Rd"; print "7" }' > word
timeout 20 "$PROGRAM" streets.csv < word > speech
[ "$(tail -n 1 speech)" = seven ]

# Each letter here has to be checked against the streets on both sides of it.
awk 'BEGIN { for (i = 0; i < 50000; i++) printf "sx/s Main St n & v "; print "" }' > tied
timeout 60 "$PROGRAM" streets.csv < tied > speech
[ "$(grep -o 'S Main Street, spelled M A I N, in Northside, N and V' speech | wc -l)" -eq 50000 ]
