#!/bin/sh
# Runs the built program, $PROGRAM, on a big city's list, with many messages and one huge line.
set -eu

awk 'BEGIN {
  n = split("al ber cot dan el fox gra hol ing jun kel lor mar nor ox pen ros sut tor wen", part, " ")
  split("St Rd Ave Dr Ct Ln Pl", type, " ")
  print "street,district"
  for (i = 0; i < 50000; i++) {
    name = ""
    for (rest = i + n; rest > 0; rest = int(rest / n)) name = name part[rest % n + 1]
    print name " " type[i % 7 + 1] ",Ward " i % 40
  }
  print "Main St,Northside"
  print "Maine St,Docks"
}' > streets.csv

awk -F, 'NR > 1 { print "fall " NR " " $1 " Apt 4" }' streets.csv > messages
timeout 60 "$PROGRAM" streets.csv < messages > speech
[ "$(grep -c '^fall, number .*, apartment four$' speech)" = 50002 ]

awk 'BEGIN { for (i = 0; i < 50000; i++) printf "4/12 Main St "; print "" }' > long
timeout 60 "$PROGRAM" streets.csv < long > speech
[ "$(wc -l < speech)" -eq 1 ]
[ "$(grep -o 'unit four, number one two, Main Street, spelled M A I N' speech | wc -l)" -eq 50000 ]

awk 'BEGIN { for (i = 0; i < 100000; i++) printf "bad"; print " Rd"; print "7" }' > word
timeout 20 "$PROGRAM" streets.csv < word > speech
[ "$(tail -n 1 speech)" = seven ]

# Each letter here has to be checked against the streets on both sides of it.
awk 'BEGIN { for (i = 0; i < 50000; i++) printf "sx/s Main St n & v "; print "" }' > tied
timeout 60 "$PROGRAM" streets.csv < tied > speech
[ "$(grep -o 'S Main Street, spelled M A I N, in Northside, N and V' speech | wc -l)" -eq 50000 ]

# Each street here has a crossing on both sides, and every other one is settled by them.
{ cat streets.csv; echo 'High St,Docks'; echo 'High St,Northside'; } > crossed.csv
awk 'BEGIN { for (i = 0; i < 50000; i++) printf "Main St & High St & "; print "Main St" }' > chain
timeout 60 "$PROGRAM" crossed.csv < chain > speech
[ "$(grep -o 'H I G H, in Northside, and Main Street' speech | wc -l)" -eq 50000 ]

# A station's 5,000 entries, of every kind. Many of the words are also streets' names.
awk -F, 'BEGIN { print "typed,said,kind"; print "XST,cross street,word"; print "Spc,space,unit" }
NR > 1 && NR < 5000 {
  split($1, word, " ")
  if (NR % 4 == 0) print "Former " word[1] " Way,Main St,street"
  else print word[1] ",taught," (NR % 4 == 1 ? "word" : NR % 4 == 2 ? "unit" : "label")
}' streets.csv > shorthand.csv

awk -F, '$3 == "street" { for (i = 0; i < 20; i++) print "12 " $1 " Spc 4 XST Maine St" }' \
  shorthand.csv > taught
timeout 60 "$PROGRAM" streets.csv --shorthand shorthand.csv < taught > speech
[ "$(grep -c '^number one two, Main Street, .*, space four, cross street Maine' speech)" = 24980 ]

# Each of these is a listed street, so it keeps its words.
head -n 5000 messages > listed
timeout 60 "$PROGRAM" streets.csv --shorthand shorthand.csv < listed > speech
[ "$(grep -v taught speech | grep -c '^fall, number .*, apartment four$')" = 5000 ]

tr '\n' ' ' < taught > long
timeout 60 "$PROGRAM" streets.csv --shorthand shorthand.csv < long > speech
[ "$(grep -o 'Main Street, spelled M A I N, in Northside, space four' speech | wc -l)" -eq 24980 ]

# Each name here has a mark, a short form or a number that the other rules would part it at.
{
  cat streets.csv
  printf '%s,Docks\n' 'Gen. Lee Ave' 'Oak Plaza' 'Hwy 9 Frontage Rd' 'Capt Cook Dr'
} > named.csv
awk 'BEGIN {
  for (i = 0; i < 25000; i++) printf "Gen. Lee Ave, Oak Plz, Hwy 9 Frontage Rd, 4 Capt. Cook Dr, "
  print ""
}' > long
timeout 60 "$PROGRAM" named.csv < long > speech
names='Gen Lee Avenue, Oak Plaza, Highway nine Frontage Road, number four, Capt Cook Drive'
[ "$(grep -o "$names" speech | wc -l)" -eq 25000 ]
