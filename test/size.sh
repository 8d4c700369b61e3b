#!/bin/sh
# Counts a large city: 100 polling places, 1,000 projects and half a million ballots.
set -eu

# Each place numbers the projects differently. Projects 0 to 99 are merged in pairs, and 100 to 109
# are withdrawn. A ballot chooses a run of projects, and one in ten chooses too many.
awk 'BEGIN {
  print "action;project;into;cost" > "changes.csv"
  for (p = 0; p < 100; p += 2) print "merged;Obra " p + 1 ";Obra " p > "changes.csv"
  for (p = 100; p < 110; p++) print "withdrawn;Obra " p > "changes.csv"

  for (place = 0; place < 100; place++) {
    file = place ".pb"
    print "META\nkey;value\nsubunit;Escola " place "\nbudget;50000000\nmax_length;5" > file
    print "PROJECTS\nproject_id;name;cost" > file
    for (p = 0; p < 1000; p++) print (p + place) % 1000 ";Obra " p ";" 100000 + p ",25" > file
    print "VOTES\nvoter_id;vote" > file
    for (voter = 0; voter < 5000; voter++) {
      size = voter % 10 == 0 ? 6 : 1 + voter % 5
      first = (voter * voter + place * 7) % 990
      vote = ""; previous = -1
      for (p = first; p < first + size; p++) {
        vote = vote (p > first ? "," : "") (p + place) % 1000
        heir = p < 100 ? p - p % 2 : p
        if (size > 5 || (p >= 100 && p < 110) || heir == previous) continue
        votes[heir]++; previous = heir
      }
      print voter ";" vote > file
    }
    close(file)
  }
  for (p in votes) print "Obra " p, votes[p] > "expected"
}'

# The second run has to recognize the first one's file, and replace it.
"$PROGRAM" ./*.pb --out merged.csv 2> summary
start=$(date +%s)
"$PROGRAM" ./*.pb --changes changes.csv --out merged.csv 2> summary
echo "500,000 ballots took $(( $(date +%s) - start )) s"

awk -F';' '
  NF == 1 { section = $1; getline; next }
  section == "PROJECTS" && $4 > 0 { print $2, $4 > "found" }
  section == "PROJECTS" && $5 == 1 { spent += $3 }
  section == "VOTES" || section == "REFUSED" { rows++; if (!seen[$1, $3]++) ballots++ }
  END { exit !(rows == 500000 && ballots == 500000 && 49899000 < spent && spent <= 50000000) }
' merged.csv
sort -o expected expected
sort found | diff expected -

# Committing 400 projects funds them all within the budget, and leaves every ballot as it was.
sed -n '/^VOTES$/,$p' merged.csv > ballots
awk '{ print } END { for (p = 600; p < 1000; p++) print "committed;Obra " p }' changes.csv > ordered.csv
"$PROGRAM" ./*.pb --changes ordered.csv --out merged.csv 2> summary
sed -n '/^VOTES$/,$p' merged.csv | cmp ballots -
awk -F';' '
  NF == 1 { section = $1; getline; next }
  section == "META" && $1 == "committed" { listed = split($2, ids, ",") }
  section == "PROJECTS" && ++rank <= 400 && $2 ~ /^Obra [6-9]..$/ && $5 == 1 { funded++ }
  section == "PROJECTS" && $5 == 1 { spent += $3 }
  END { exit !(listed == 400 && funded == 400 && 49899000 < spent && spent <= 50000000) }
' merged.csv

# A catalog with a row for each of the 100,000 listings renames every project and settles its cost.
"$PROGRAM" ./*.pb --listings > listings.csv
awk -F';' -v OFS=';' 'NR > 1 { $3 = "Nova " $5; $4 = "7,50" } { print }' listings.csv > catalog.csv
sed 's/Obra/Nova Obra/g' changes.csv > renamed.csv
"$PROGRAM" ./*.pb --catalog catalog.csv --changes renamed.csv --out merged.csv 2> summary
sed -n '/^VOTES$/,$p' merged.csv | cmp ballots -
[ "$(sed -n '/^CATALOG$/,/^VOTES$/p' merged.csv | grep -c '^Escola ')" = 100000 ]

# That file can be replaced in its turn.
"$PROGRAM" 0.pb --out merged.csv 2> summary
