#!/bin/sh
# Runs the built program, $PROGRAM, on four days that are far larger than a real site's. They have
# long files, a description that's dense with matches, a year's register, and many other names.
set -eu

# Runs the check with these arguments, saves its report in the file out, and expects exit code 1.
expect_missing_permits() {
  code=0
  "$PROGRAM" "$@" > out || code=$?
  [ "$code" = 1 ] || { echo "$*: expected exit code 1, but got $code"; exit 1; }
}

# There are 10,000 phrases, tasks and permits, and one description of 10 MB with its phrase at the
# very end.
awk 'BEGIN {
  print "phrase,requires" > "hazards.csv"
  print "id,crew,shift,description" > "tasks.csv"
  print "id,type,crews,shifts" > "permits.csv"
  for (i = 1; i <= 10000; i++) {
    print "hazard number " i ",Type " i % 20 > "hazards.csv"
    print "T" i ",Crew " i ",day,Work near HAZARD NUMBER " i " until noon" > "tasks.csv"
    print "P" i ",Type " i % 20 ",Crew " i "," (i % 1000 ? "day" : "night") > "permits.csv"
  }
  printf "LONG,Crew 1,day," > "tasks.csv"
  for (i = 0; i < 700000; i++) printf "hazard number. " > "tasks.csv"
  print "hazard number 2" > "tasks.csv"
}'

expect_missing_permits hazards.csv tasks.csv permits.csv

failed='T1000, T2000, T3000, T4000, T5000, T6000, T7000, T8000, T9000, T10000, LONG'
echo "10,001 tasks: 9,990 passed, 11 failed ($failed)" > expected
tail -n 1 out | diff expected -

# The search takes a step for each match, so try a million of them, nested five deep.
printf 'phrase,requires\na,T1\na a,T2\na a a,T3\na a a a,T4\na a a a a,T5\n' > hazards.csv
awk 'BEGIN {
  printf "id,crew,shift,description\nDENSE,Crew 1,day,"
  for (i = 0; i < 200000; i++) printf "a "
}' > tasks.csv

expect_missing_permits hazards.csv tasks.csv permits.csv
missing=$(grep -c '^      MISSING' out)
[ "$missing" = 5 ] || { echo "expected 5 missing types, but got $missing"; exit 1; }

# A year's register has 20,000 rows. Each of the 200 crews has 100 permits that ended in 2026, and
# the first 76 have an extension of their last one. A row at the very end withdraws Crew 1's.
printf 'phrase,requires\nwelding,Hot Work\n' > hazards.csv
awk 'BEGIN {
  print "id,crew,shift,description" > "tasks.csv"
  print "id,type,crews,shifts,valid from,valid until,status" > "permits.csv"
  for (crew = 1; crew <= 200; crew++) {
    print "T" crew ",Crew " crew ",day,Welding" > "tasks.csv"
    for (n = 0; n < 100; n++) {
      row = "P" crew "-" n ",Hot Work,Crew " crew ",day,"
      day = sprintf("2026-%02d-%02d", 3 + int(n / 10), 1 + n % 10 * 3)
      print row day "," day ",Active" > "permits.csv"
    }
    if (crew <= 76) print row "2026-12-29,2027-01-07,Issued" > "permits.csv"
  }
  print "P1-99,Hot Work,Crew 9,night,2026-01-01,2026-01-01,Revoked" > "permits.csv"
}'

expect_missing_permits --date 2027-01-07 hazards.csv tasks.csv permits.csv

echo "200 tasks: 75 passed, 125 failed (T1, $(seq -s ', ' -f 'T%g' 77 200))" > expected
tail -n 1 out | diff expected -

listed='P1-99 (Revoked), P1-98 (ended 2026-12-25), P1-97 (ended 2026-12-22) and 97 more'
echo "               not in force: $listed" > expected
grep -m 1 'not in force' out | diff expected -

# The same register gets the same report when its permits have 10,000 other names for their type.
mv out expected
awk 'BEGIN { for (i = 0; i < 10000; i++) print "unused " i ",Hot Work = HW " i }' >> hazards.csv
awk -F , -v OFS=, 'NR > 1 {
  if (!($1 in number)) number[$1] = NR % 10000
  $2 = "hw " number[$1]
} 1' permits.csv > renamed.csv

expect_missing_permits --date 2027-01-07 hazards.csv tasks.csv renamed.csv
diff expected out
