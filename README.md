# Athletics qualifier tracker

Reads the results that meet directors attach to their mail, keeps each athlete's best counted mark
in each event, and lists who has met the championship standards. Whatever doesn't count is reported
and set aside.

## Running it

Build it with `stet build`, which writes tmp/main. Then try the season in example/:

    $ tmp/main update example example/saved.mbox
    set aside: example/saved.mbox, message 1 (Riverside), open.csv, line 5: Ed Novak, long jump 7.95: the wind was +2.1, which is over +2.0
    set aside: example/saved.mbox, message 2 (Hilltop), june.csv, line 3: Di Moss, 100m 11.79: there's no wind reading
    set aside: example/saved.mbox, message 2 (Hilltop), june.csv, line 4: Bo Li, 100m 11.60: Club Night on 2027-06-09 isn't on the calendar
    set aside: example/saved.mbox, message 3 (Di's time): pat@home.example isn't on the roster
    read 3 messages: 5 results counted (5 new), 4 set aside
    Category  Event         Mark  Wind  Athlete   ID   Meet            Date
    M         800m       1:52.34        Al Reyes  201  Riverside Open  2027-05-01
    M         long jump     7.81  +1.4  Ed Novak  202  Riverside Open  2027-05-01
    W         100m         11.72  +2.0  Bo Li     101  Riverside Open  2027-05-01

| Command | What it does |
|-|-|
| `update SEASON MAIL...` | Adds the results in these mbox files to SEASON/results.json, and lists the qualifiers. Reading the same mail twice is harmless. |
| `list SEASON` | Lists the qualifiers. |
| `bests SEASON` | Lists every athlete's best marks, qualified or not. |
| `strike SEASON --reason TEXT ...` | Makes a ruling that strikes results, and lists the qualifiers. |
| `restore SEASON NUMBER` | Cancels a ruling, and lists the qualifiers. |
| `rulings SEASON` | Lists the rulings in force. |

The list goes to standard output, and the reports to standard error. The exit code is 0 even if
something was set aside. It's 2 for a wrong command or a file that can't be used, and 3 if the list
or the reports couldn't be written.

## Striking a wrong result

Mail never makes a best mark worse, so a slip or a later disqualification needs a ruling of your own.
Two warnings say what may need one. Every command warns of a mark that "looks impossible", which is a
time under half its standard, or a distance or height over twice it. `update` warns that a result
"still counts" if a row in the mail disallows it, by its status, its place or a wind over +2.0.

    strike SEASON --reason TEXT [--athlete ID] [--meet NAME] [--category LABEL]
           [--event EVENT] [--mark MARK] [--from DATE] [--to DATE]

A ruling covers every result that fits all its options, whether it's already saved or mailed later,
and the athlete's next best takes its place. It needs `--athlete` or `--meet`, and `--mark` needs
`--event`. Both dates are included.

    $ tmp/main strike example --meet 'Riverside Open' --event 800m --reason 'short track' > /dev/null
    made ruling 1, which covers 1 saved result
    no longer qualified: Al Reyes (id 201), M 800m
    $ tmp/main rulings example
    1 (1 result): meet Riverside Open, event 800m: short track
    $ tmp/main restore example 1 > /dev/null
    cancelled ruling 1, which covers 1 saved result
    now qualified: Al Reyes (id 201), M 800m

A ruling goes by the calendar as it now stands. If you rename its meet, or take off the name that it uses,
struck results can count again. So every command warns of a ruling whose `--meet` isn't on the calendar,
in either column, for any date that the ruling covers. Put the old name back under `also`, or rule again.

    warning: ruling 1 names Riverside Open, which isn't on the calendar

`update` reports a struck row as set aside, but saves it, so `restore` needs no mail. The rulings are
kept in SEASON/rulings.json, so results.json can be deleted and rebuilt without losing them.

## The files

SEASON is a folder with three CSV files in UTF-8. Directors attach a fourth kind, named `*.csv` or
sent as text/csv. Each begins with its headings, in any order, and other columns are ignored.

| File | Columns |
|-|-|
| roster.csv | `address` |
| calendar.csv | `meet`, `date`, with a row for each day of a meet, and `also` if it's needed |
| standards.csv | `category`, `event`, `standard` |
| a director's results | `meet`, `date`, `athlete_id`, `athlete`, `category`, `event`, `mark`, and `wind` if it's needed |

- Each row below the headings has to be on one line. A line break in any cell costs a director's row,
  and in the season's own files it stops the run.
- A date is written 2027-05-01, a mark 7.81 or 1:52.34, and a wind reading +1.2 or -0.4.
- A category is any label, such as W or U20 M. An athlete's id is their federation number, with or
  without leading zeros.
- An event is a race of any length (100m, 110mH, 3000m steeplechase, 5000m walk, mile), or one of the
  eight field events, by name or as HJ, PV, LJ, TJ, SP, DT, HT or JT.
- A director's file may also have any number of `status` or `place` columns. A row is set aside if one
  of them begins with DQ, DSQ, DNF or DNS, in any case. That doesn't take back a mark that counts from
  another row, or that's already saved, which takes a ruling.
- A later row of a director's file that has both `event` and `mark` as cells is taken for headings. Unless
  they're the first headings again, in order, no row below them in that file counts. The rows above do.
- The wind affects races of up to 200m, the long jump and the triple jump.

## A meet's other names

If directors call a meet something else, give that name in the calendar's `also` column. For more
names, repeat the row:

    meet,date,also
    Riverside Open,2027-05-01,42nd Riverside Open
    Riverside Open,2027-05-01,RO 2027
    Hilltop Games,2027-06-12,

- A result with a row's other name and date is from that row's meet, and is listed under the name in
  the `meet` column. One that's sent under the meet's own name is shown as it was sent.
- Each name is good only for its row's date. If one would stand for two meets on one date, every
  command gives the name and exits with 2.
- Changes apply at once to saved results. If you take a name off, the results sent under it stop
  counting until it's put back. Rows that were set aside weren't saved, so after adding a new name,
  update from that mail again.
- `strike --meet` covers a meet's results whichever name they were sent under. It's best to give it
  the meet's own name, since another only stands for the meet on the dates that the calendar now gives.

## Messages that run together

Each message in a mailbox begins with a separator line, such as
`From ann@riverside.example Sat May  1 18:00:00 2027`. Where it isn't clear whose message is whose, they're
all set aside under one report, "another message begins inside it". Mend the mailbox, and update again.

- A saved message (.eml) has no separator line, so put one above it if you add it to a mailbox. A line that
  begins `From:`, in any case, is taken for the start of another message if it's after a message's last
  part, or in a one-part message's results. In any other one-part message's body it takes a
  `Content-Type:` line too, so a quoted reply usually costs nothing.
- Some mail programs save a body unquoted, and give its size as Content-Length, so a stranger's text could
  look like a director's message. If that length takes in what look like further messages, and ends exactly
  where one of them does, they're all set aside. Any other Content-Length is ignored.

## What's proved, and what's tested

The proofs cover two stretches: from an opened message to the results that count, and from the saved
results to the cells of the printed table. So they take it on trust that a message's sender was found
rightly, and that each cell of a CSV file was read under the right heading. They also rely on the
claims of Stet's libraries, and don't rule out a crash or a hang.

**Marks and wind**
- A mark is worth what was written, so 1:52.34 is 11,234 hundredths. It's written back character for
  character, and every mark reads back.
- A wind reading is exactly the number in its cell, and it's missing only if the cell is blank or NWI.
- Unless it's struck, a result counts exactly when its sender is on the roster, the calendar gives its
  meet's name for its day, in either column, and it has any wind reading that it needs. A wind-affected
  event needs one of at most +2.0, so +2.0 counts, and +2.1 and a blank don't.

**Files and messages**
- Every row of a CSV file that isn't blank is read, cell for cell. A file is only refused whole if
  it isn't CSV, is empty, lacks or repeats a needed column, or seems to have a stray quote in its
  headings.
- The roster, the calendar and the standards hold just what their rows state.
- Each name in the calendar stands for its row's meet on its row's date. A calendar whose rows can all
  be read is refused exactly when it gives one name to two meets on one date.
- A row gives a result when each cell that's needed can be read. It gives none if it has the wrong
  number of cells, or a line break in any cell, so stray quotes can't join two rows into a result.
- Once a row is found to hold different headings, neither it nor any row below it gives a result, and
  the rows above it aren't affected. Spotting those headings is only tested.
- A row whose `status` or `place` begins with DQ, DSQ, DNF or DNS gives no result either, and always
  gets a report. Other words, such as Disqualified, don't stop a mark.
- The results that are taken from a message are exactly those that its rows give and the rules allow,
  and each carries that message's sender.
- Each row of a director's file is taken, or gets a report with its line. A file or a message
  that's refused whole, or is empty, gets one report. Lines that quotes join are one row here.
- A message's files aren't opened unless its sender is on the roster.

**The lists**
- An athlete's best for a category and event is a counted mark of theirs, and none of their other
  counted marks there beats it. Of equal marks it's the earliest, and on one day the first in the
  saved results.
- Adding results loses none of the earlier ones, and never makes a best mark worse.
- The qualifiers are exactly the athletes with a counted mark that equals or betters the standard,
  each once for a category and event, with their best.
- Two ids made only of digits are one athlete exactly when they're the same number. So no number is
  listed twice for a category and event, whatever its leading zeros. An id is shown as it was sent.
- The table has one row for each qualifier, or in `bests` for each best mark, and no others. Each
  cell is under its own heading. The rows are sorted by category, each event's are together, and
  better marks come first.
- The Meet column gives the calendar's name for a result that was sent under another name, and
  otherwise the name as it was sent.
- The Qualified column says "yes" beside just the marks that `list` shows. Beside the others, it
  gives the standard that was missed, or says that there's none.

**Rulings**

These hold for the calendar as it now stands.

- A result is struck exactly when it fits all the options of a ruling in force, whoever sent it. The
  lists and the warnings are made from all the saved results but those, in the same order.
- A result fits `--meet` exactly when that's the name it was sent with, or another name for its meet
  on its date. So a struck result is still struck under any of its meet's names. A name that stands
  for different meets on different dates covers them all.
- No best mark is a struck one, and an athlete's best is as good as any counted mark of theirs that
  isn't struck. Under the same rulings, adding results never makes a best mark worse.
- A new ruling has a higher number than any before it, cancelled or not, and changes none of them.
  `restore` cancels just the ruling with its number, and is refused exactly when that isn't in force.
- A cancelled ruling has no effect on which results are struck.
- Each row that's taken from the mail and is struck has one report, with its line.
- A warning with its number is made for each ruling in force whose meet the calendar gives for none of
  the ruling's dates, and for no other. That every command prints it is only tested.

**Saving**
- `list`, `bests` and `rulings` write no file. `update` only writes after it has read every mailbox
  that it was given.

These are only tested:
- Splitting a mailbox into messages, noticing one that's cut short, runs into the next or holds others,
  passing each on, and finding its sender, in any character set, and its files.
- Choosing a file's separator, matching its headings' spelling, reading each cell under its heading,
  spotting a stray quote in the headings, numbering the lines, and the reason that a report gives.
- Reading dates, event names and addresses, the matching of names and of ids that aren't numbers, and
  which event is listed first.
- A calendar with two `also` columns, and the message about a name for two meets.
- Reading a ruling's options and refusing wrong ones, the ruling that a report names, the tallies, the
  list of rulings, and naming who's no longer or now qualified.
- Saving the results and the rulings and reading them back, in their order, and that a ruling leaves
  the saved results as they are.
- Handing the season's files and its rulings to the proved rules, and which list is printed.
- Lining up the table's columns, printing, the other warnings and the exit codes.

The tests compare whole runs with a simple model, kill an update, a strike and a restore at each of
their file operations, run two at once, and put 200,000 results through the built program, which takes
about a second and 300 MB. With 1,000 rulings as well, a command takes 2 to 6 seconds, or up to 11 if
they're all about meets and every meet has ten other names.

## Limits

- A sender is known only by the `From:` field, which can be forged, so the federation's mail server has
  to turn forged mail away.
- A `From:` field has to give the same address in its message's character set as in its plain bytes, or the
  message is set aside. A name in Shift_JIS, Big5 or the like is fine, but a few can't be told from a
  second address, mostly in ISO-2022-JP with a comment in parentheses. Those are set aside too.
- Marks that are already saved aren't read from the mail again. To have them all checked by today's
  rules, delete results.json and update from all the mail. The rulings are kept.
- A message with no separator line can go unnoticed. After a one-part message that isn't results, that
  happens if it has no `Content-Type:` line and no file. After a message that was cut short, it may only
  get that message's report. It can even count as that sender's, if the cut was in the header, or
  was in the middle of a line and the added message has no `Content-Type:` line.
- A stranger who guesses the size of the next messages can get them set aside with a false Content-Length.
  If they're real, delete that field and update again. A length that's too large has the mailbox read into
  memory as far as it reaches.
- A message in a stranger's text does count if that text is saved unquoted with no exact Content-Length.
  That can happen if the mailbox is cut or edited, or its line endings are converted, or if you add their
  .eml by hand.
- A mailbox needs no blank line after a message, so a cut in the last cell can go unnoticed. If a
  message with one part is cut there, and something then adds a line break or a blank line, +2.1 can
  be read as +2.
- Headings may have line breaks, so a stray quote in them that closes in the next row's first cell
  makes that row part of the headings. It gets no report of its own, but the rows below it are
  reported for their length, or the file for having no results.
- A second table is known only by `event` and `mark` in its headings. If it has no headings, or calls
  either column something else, its rows are read under the first ones. If it has another separator,
  its rows are reported for their length. Broken quoting in any table still costs the whole file, and a
  byte-order mark just before a quote, below the first line, is broken quoting.
- A ruling gets no warning while its name is on the calendar for even one of its dates. So struck results
  can return without one if you rename only one day of a meet, or give the name to another meet. The
  numbers in `rulings` show it.

NOTES.md has the finer rules, and REVIEWS.md has what the reviews found. Their bugs 4, 5, 8, 9 and 10
are still open.
