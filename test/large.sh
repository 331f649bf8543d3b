#!/bin/sh
# Runs far more than a region's season through the built program: 400 meets of 500 results each.
set -eu

mkdir season
printf 'address\nann@example.org\n' > season/roster.csv
printf 'category,event,standard\nW,100m,11.00\n' > season/standards.csv
awk 'BEGIN { print "meet,date"; for (m = 0; m < 400; m++) print "Meet " m ",2027-05-01" }' \
  > season/calendar.csv

# Each of 20,000 athletes runs ten times, a tenth faster each time, and the last run is wind-aided.
# Only the 10,000 with even ids get down to the standard before that.
awk 'BEGIN {
  for (m = 0; m < 400; m++) {
    print "From ann@example.org Sat May  1 18:00:00 2027\nFrom: ann@example.org"
    print "Content-Type: text/csv\n\nmeet,date,athlete_id,athlete,category,event,mark,wind"
    run = int(m / 40)
    for (i = 0; i < 500; i++) {
      id = m % 40 * 500 + i
      mark = 1180 - 10 * run + id % 2
      printf "Meet %d,2027-05-01,%d,Athlete %d,W,100m,%d.%02d,%s\n",
        m, id, id, mark / 100, mark % 100, run == 9 ? "+2.1" : "+2.0"
    }
    print ""
  }
}' > mail

"$PROGRAM" update season mail > out 2> err
[ "$(tail -n 1 err)" = 'read 400 messages: 180,000 results counted (180,000 new), 20,000 set aside' ]
[ "$(grep -c '^set aside: .*: the wind was +2\.1, ' err)" -eq 20000 ]
[ "$(wc -l < out)" -eq 10001 ]
[ "$(grep -c ' 11\.00  +2\.0  Athlete [0-9]*[02468] ' out)" -eq 10000 ]

"$PROGRAM" list season > listed
cmp out listed
"$PROGRAM" bests season > bests
[ "$(grep -c ' 11\.01 .* no, needs 11\.00$' bests)" -eq 10000 ]

# The same results in a single attachment give the same list.
rm season/results.json
awk 'NR <= 5 || /^Meet /' mail > one_message
"$PROGRAM" update season one_message > listed 2> err
[ "$(tail -n 1 err)" = 'read 1 message: 180,000 results counted (180,000 new), 20,000 set aside' ]
cmp out listed

# Meet 320 has the best marks of 500 athletes, and half of them have qualified with those.
"$PROGRAM" strike season --meet 'Meet 320' --reason 'short track' > listed 2> err
[ "$(head -n 1 err)" = 'made ruling 1, which covers 500 saved results' ]
[ "$(grep -c '^no longer qualified: ' err)" -eq 250 ]
[ "$(wc -l < listed)" -eq 9751 ]
"$PROGRAM" update season mail > again 2> err
[ "$(tail -n 1 err)" = 'read 400 messages: 179,500 results counted (0 new), 20,500 set aside' ]
cmp listed again
[ "$("$PROGRAM" rulings season)" = '1 (500 results): meet Meet 320: short track' ]
"$PROGRAM" restore season 1 > listed 2> err
[ "$(grep -c '^now qualified: ' err)" -eq 250 ]
cmp out listed

# Now each meet has a new name, and the one in its results is the last of ten others.
awk 'BEGIN {
  print "meet,date,also"
  for (m = 0; m < 400; m++) {
    for (n = 1; n < 10; n++) print "Game " m ",2027-05-01,Name " n " of " m
    print "Game " m ",2027-05-01,Meet " m
  }
}' > season/calendar.csv
"$PROGRAM" update season mail > listed 2> err
[ "$(tail -n 1 err)" = 'read 400 messages: 180,000 results counted (0 new), 20,000 set aside' ]
sed '2,$s/Meet/Game/' out | cmp - listed
"$PROGRAM" strike season --meet 'Name 1 of 320' --reason 'short track' > listed 2> err
[ "$(head -n 1 err)" = 'made ruling 2, which covers 500 saved results' ]
[ "$(wc -l < listed)" -eq 9751 ]

# A stranger's Content-Length that takes in the whole season sets it aside. One that's a byte longer, or
# longer than any file, is ignored.
size=$(wc -c < mail)
update_behind_length() {
  printf 'From eve@evil.test Sat May  1 18:00:00 2027\nFrom: eve@evil.test\nContent-Length: %d\n\n' "$1" \
    | cat - mail | "$PROGRAM" update season /dev/stdin 2>&1 > /dev/null | tail -n 1
}
[ "$(update_behind_length $((size)))" = 'read 1 message: 0 results counted (0 new), 1 set aside' ]
for length in $((size + 1)) 999999999999; do
  [ "$(update_behind_length "$length")" \
    = 'read 401 messages: 179,500 results counted (0 new), 20,501 set aside' ]
done

# Other headings after the first 500 rows of a single attachment cost all the rest.
awk '{ print } NR == 505 { print "meet,date,athlete_id,athlete,category,event,wind,mark" }' one_message \
  > two_tables
"$PROGRAM" update season two_tables > listed 2> err
[ "$(tail -n 1 err)" = 'read 1 message: 500 results counted (0 new), 199,501 set aside' ]
