#!/bin/sh
# Runs the built program, $PROGRAM, on real files and a pipe. It starts in an empty folder.
set -eu

mkdir season
printf 'address\nann@example.org\n' > season/roster.csv
printf 'meet,date\nOpen,2027-05-01\n' > season/calendar.csv
printf 'category,event,standard\nM,800m,1:53.00\n' > season/standards.csv

cat > mail <<'END'
From ann@example.org Sat May  1 18:00:00 2027
From: ann@example.org
Content-Type: text/csv; name=open.csv

meet,date,athlete_id,athlete,category,event,mark
Open,2027-05-01,1,Al,M,800m,1:52.34
END

cat > expected <<'END'
Category  Event     Mark  Wind  Athlete  ID  Meet  Date
M         800m   1:52.34        Al       1   Open  2027-05-01
END

"$PROGRAM" update season mail > out
diff expected out
"$PROGRAM" list season > out
diff expected out

cat mail | "$PROGRAM" update season /dev/stdin > out 2> err
diff expected out
echo 'read 1 message: 1 result counted (0 new), 0 set aside' | diff - err

code=0
"$PROGRAM" update season missing 2> err || code=$?
[ "$code" = 2 ]
echo 'qualifiers: missing: no such file or folder' | diff - err

# An update that's waiting for its mail doesn't hold up a ruling, and then abides by it. The pipe
# only opens once the update has begun to read it.
mkfifo slow
"$PROGRAM" update season slow > out 2> err &
exec 3> slow
"$PROGRAM" strike season --athlete 1 --reason slip > /dev/null 2>&1 3>&-
cat mail >&3
exec 3>&-
wait $!
echo 'Nobody has qualified yet.' | diff - out
grep -q 'ruling 1: slip$' err
"$PROGRAM" restore season 1 > out 2> err
diff expected out

# Twenty rulings and twenty updates at once lose nothing.
for id in $(seq 101 120); do
  sed "s/,1,Al,/,$id,Al,/" mail > "mail$id"
  "$PROGRAM" update season "mail$id" > /dev/null 2>&1 &
  "$PROGRAM" strike season --athlete "$id" --reason slip > /dev/null 2>&1 &
done
wait
"$PROGRAM" rulings season > out
[ "$(grep -c ' (1 result): athlete 1[0-2][0-9]: slip$' out)" -eq 20 ]
[ "$(cut -d ' ' -f 1 out)" = "$(seq 2 21)" ]
"$PROGRAM" list season > out
diff expected out

# A list that couldn't be written mustn't look like a success. Not every system has a full device.
if [ -c /dev/full ]; then
  code=0
  "$PROGRAM" list season > /dev/full 2> err || code=$?
  [ "$code" = 3 ]
  grep -q '^qualifiers: the list is incomplete: ' err

  # Nor must lost reports, though the list is still printed.
  code=0
  "$PROGRAM" update season mail > out 2> /dev/full || code=$?
  [ "$code" = 3 ]
  diff expected out
fi
