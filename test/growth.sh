#!/bin/sh
# What's carried into the merged file mustn't make the time grow faster than the input. Each run
# needs about a second of CPU time, and would need minutes if it compared every pair.
set -eu

# Counts so many places, each with so many settings, projects, further columns and ballots. The
# places share their settings, but each describes the projects in its own way.
count() {
  folder="$1-$2-$3-$4-$5"
  mkdir "$folder"
  awk -v folder="$folder" -v places="$1" -v settings="$2" -v projects="$3" -v columns="$4" \
    -v ballots="$5" 'BEGIN {
    for (c = 0; c < columns; c++) { names = names ";column_" c; cells = cells ";x" }
    for (place = 0; place < places; place++) {
      file = folder "/" place
      print "META\nkey;value\nsubunit;Escola " place "\nbudget;100" > file
      for (s = 0; s < settings; s++) print "setting_" s ";x" > file
      print "PROJECTS\nproject_id;name;cost;poster" > file
      for (p = 0; p < projects; p++) print p ";Obra " p ";1;Sala " place > file
      print "VOTES\nvoter_id;vote" names > file
      for (voter = 0; voter < ballots; voter++) print voter ";0" cells > file
      close(file)
    }
  }'

  (cd "$folder" && ulimit -t 15 && "$PROGRAM" ./* > ../merged.csv 2> ../summary) &&
    grep -qx "num_votes;$(($1 * $5))" merged.csv || { echo "too slow, or wrong: $*"; code=1; }
}

code=0
count 4000 60 1 0 1
count 1 300000 1 0 1
count 20000 0 30 0 1
count 1 0 1 40000 20

# One place has 200,000 notes in META under keys of their own, and 5,000 under one key.
awk 'BEGIN {
  print "PROJECTS\nproject_id;name;cost\nVOTES\nvoter_id;vote"
  print "META\nkey;value;obs\nsubunit;Sul\nbudget;100"
  for (n = 0; n < 205000; n++) print "urna" (n < 5000 ? "" : n) ";;nota " n
}' > notes.pb
(ulimit -t 15 && "$PROGRAM" notes.pb > merged.csv 2> summary) &&
  [ "$(grep -c ' (obs);nota ' merged.csv)" = 205000 ] || { echo "too slow, or wrong: notes"; code=1; }
exit $code
