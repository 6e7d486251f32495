#!/bin/sh
# Checks a day that's far larger than a real site's: 10,000 phrases, tasks and permits, and one
# description of 10 MB with its phrase at the very end.
set -eu

awk 'BEGIN {
  print "phrase,requires" > "hazards.csv"
  print "id,crew,shift,description" > "tasks.csv"
  print "id,type,crews,shifts" > "permits.csv"
  for (i = 1; i <= 10000; i++) {
    print "hazard number " i ",Type " i % 20 > "hazards.csv"
    print "T" i ",Crew " i ",day,Work near HAZARD NUMBER " i " until noon" > "tasks.csv"
    print "P" i ",Type " i % 20 ",Crew " i "," (i % 1000 ? "day" : "night") > "permits.csv"
  }
  printf "LONG,Crew 1,day," > "tasks.csv"
  for (i = 0; i < 700000; i++) printf "hazard number. " > "tasks.csv"
  print "hazard number 2" > "tasks.csv"
}'

code=0
"$PROGRAM" hazards.csv tasks.csv permits.csv > out || code=$?
[ "$code" = 1 ] || { echo "expected exit code 1, but got $code"; exit 1; }

failed='T1000, T2000, T3000, T4000, T5000, T6000, T7000, T8000, T9000, T10000, LONG'
echo "10,001 tasks: 9,990 passed, 11 failed ($failed)" > expected
tail -n 1 out | diff expected -

# The search takes a step for each match, so try a million of them, nested five deep.
printf 'phrase,requires\na,T1\na a,T2\na a a,T3\na a a a,T4\na a a a a,T5\n' > hazards.csv
awk 'BEGIN {
  printf "id,crew,shift,description\nDENSE,Crew 1,day,"
  for (i = 0; i < 200000; i++) printf "a "
}' > tasks.csv

code=0
"$PROGRAM" hazards.csv tasks.csv permits.csv > out || code=$?
[ "$code" = 1 ] || { echo "expected exit code 1, but got $code"; exit 1; }
missing=$(grep -c '^      MISSING' out)
[ "$missing" = 5 ] || { echo "expected 5 missing types, but got $missing"; exit 1; }
