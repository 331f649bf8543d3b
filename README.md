# Athletics qualifier tracker

This command is for a federation's statistician. It reads the results that meet directors attach to their
mail, keeps each athlete's best mark in each event, and lists who has met the championship standards.
A mark counts only if it's from a director on the roster, at a meet on the calendar, and with a wind reading
of at most +2.0 where the event needs one. Everything else is reported and set aside.

## Updating the list

Save the mail as an mbox file, and run `update` on it and the season's folder. To try the season in example/,
build the program with `stet build`, and then run this:

    $ tmp/main update example example/saved.mbox
    set aside: example/saved.mbox, message 1 (Riverside), open.csv, line 5: Ed Novak, long jump 7.95: the wind was +2.1, which is over +2.0
    set aside: example/saved.mbox, message 2 (Hilltop), june.csv, line 3: Di Moss, 100m 11.79: there's no wind reading
    set aside: example/saved.mbox, message 2 (Hilltop), june.csv, line 4: Bo Li, 100m 11.60: Club Night on 2027-06-09 isn't on the calendar
    set aside: example/saved.mbox, message 3 (Di's time): pat@home.example isn't on the roster
    read 3 messages: 5 results counted (5 new), 4 set aside
    Category  Event         Mark  Wind  Athlete   ID   Meet            Date
    M         800m       1:52.34        Al Reyes  201  Riverside Open  2027-05-01
    M         long jump     7.81  +1.4  Ed Novak  202  Riverside Open  2027-05-01
    W         100m         11.72  +2.0  Bo Li     101  Riverside Open  2027-05-01

The results are saved in the season's folder, as results.json, and reading the same mail twice is harmless.
After you add to the roster or the calendar, update from the mail again, since what was set aside wasn't saved.

| Command | What it does |
|-|-|
| `update SEASON MAIL...` | Adds the results in these mbox files, and lists the qualifiers. |
| `list SEASON` | Lists the qualifiers. |
| `bests SEASON` | Lists every athlete's best marks, qualified or not. |
| `strike SEASON --reason TEXT ...` | Makes a ruling that strikes results, and lists the qualifiers. |
| `restore SEASON NUMBER` | Cancels a ruling, and lists the qualifiers. |
| `rulings SEASON` | Lists the rulings in force. |

The list goes to standard output, and the reports to standard error. The exit code is 0 even if
something was set aside. It's 2 for a wrong command or a file that can't be used, and 3 if the list
or the reports couldn't be written.

## The files

SEASON is a folder with three CSV files in UTF-8. Directors attach a fourth kind, named `*.csv` or
sent as text/csv. Each begins with its headings, in any order, and other columns are ignored.

| File | Columns | Optional columns |
|-|-|-|
| roster.csv | `address` | |
| calendar.csv | `meet`, `date`, with a row for each day of a meet | `also` |
| standards.csv | `category`, `event`, `standard` | |
| a director's results | `meet`, `date`, `athlete_id`, `athlete`, `category`, `event`, `mark` | `wind`, `status`, `place` |

- A date is written 2027-05-01, a mark 7.81 or 1:52.34, and a wind reading +1.2 or -0.4.
- A category is any label, such as W or U20 M. An athlete's id is their federation number.
- An event is a race of any length (100m, 110mH, 3000m steeplechase, 5000m walk, mile), or one of the
  eight field events, by name or as HJ, PV, LJ, TJ, SP, DT, HT or JT.
- The wind affects races of up to 200m, the long jump and the triple jump.
- A row is set aside if its `status` or `place` begins with DQ, DSQ, DNF or DNS, in any case.
- If directors call a meet something else, give that name under `also`, and repeat the row for more names.
  It's good for that row's date, and its results are listed under the meet's own name.

## Striking a wrong result

Mail never makes a best mark worse, so a slip or a later disqualification needs a ruling of your own.
You may need one if you're warned that a mark "looks impossible" or "still counts".

    strike SEASON --reason TEXT [--athlete ID] [--meet NAME] [--category LABEL]
           [--event EVENT] [--mark MARK] [--from DATE] [--to DATE]

A ruling covers every result that fits all its options, whether it's already saved or mailed later,
and the athlete's next best takes its place. It needs `--athlete` or `--meet`, and `--mark` needs
`--event`. Both dates are included.

    $ tmp/main strike example --meet 'Riverside Open' --event 800m --reason 'short track' > /dev/null
    made ruling 1, which covers 1 saved result
    no longer qualified: Al Reyes (id 201), M 800m
    $ tmp/main rulings example
    1 (1 result): meet Riverside Open, event 800m: short track
    $ tmp/main restore example 1 > /dev/null
    cancelled ruling 1, which covers 1 saved result
    now qualified: Al Reyes (id 201), M 800m

Struck results are still saved, so `restore` needs no mail. The rulings are kept in rulings.json, so you can
delete results.json and update from all the mail, which is the way to have saved marks read again.

Give `--meet` the meet's own name. If you later rename the meet, its struck results can count again, and
you're warned that the ruling's meet isn't on the calendar. Put the old name under `also`, or rule again.

## What's proved, and what's only tested

These rules are proved. The proofs take it on trust that a message's sender and each cell's heading were
found rightly. They rely on Stet's libraries, and don't rule out a crash or a hang.

- A mark or a wind reading is worth just what was written, and a mark is written back unchanged.
- The roster, the calendar and the standards hold just what their rows state.
- Unless it's struck, a result counts exactly when its sender is on the roster, its meet is on the calendar
  for its date, and any wind reading that it needs is at most +2.0.
- Each row of a director's file gives the result that it states, or gets a report with its line, unless its
  whole file or message gets one. A row never gives a result if it has a line break, if its status or place
  says DQ, DSQ, DNF or DNS, or if different headings have been spotted above it.
- The list has exactly the athletes with a counted mark that meets the standard. Each is there once for a
  category and event, in order and with their best, whatever their number's leading zeros.
- Adding results never makes a best mark worse.
- A result is struck exactly when it fits a ruling in force, under any of the names that its meet now has.
  No list shows a struck mark, a cancelled ruling strikes nothing, and no ruling's number is reused.
- A warning is made for each ruling in force whose meet is on the calendar for none of its dates.
- `list`, `bests` and `rulings` write no file, and `update` saves nothing until it has read every mailbox.

These jobs are only tested:
- Splitting a mailbox, noticing messages that are cut short or run together, and finding senders and files.
- Matching headings, spotting a second table, and reading dates, events, names and a ruling's options.
- Saving the results and the rulings, reading them back, and handing them to the proved rules.
- The reports' wording, the tallies, the other warnings, laying out and printing it all, and the exit codes.

The tests also compare whole runs with a simple model, kill a run at each file operation, and run two at once.
An update of 200,000 results takes a second or two and 300 MB. With 1,000 rulings as well, a command takes
2 to 11 seconds.

## Limits

**Senders**
- A sender is known only by the `From:` field, so the federation's mail server has to turn forged mail away.
- A stranger's file counts if a director forwards it inline, attached to their own message.
- A few names can't be told from a second address, mostly in ISO-2022-JP, and their mail is set aside.

**Mailboxes**
- If it isn't clear whose message is whose, you're told that "another message begins inside it". Mend the
  mailbox, and update again. A saved message (.eml) needs a separator line above it, such as
  `From ann@riverside.example Sat May  1 18:00:00 2027`.
- A blank line at the top of a mailbox gets its first message that report.
- So can a director's own words, if "From 14:00 on 1 May 2027" is followed by a quoted `From:` line, or
  begins a line that was saved unquoted.
- So can a stranger's false Content-Length that guesses the next messages' size. Delete that field.
- A message with no separator line can go unnoticed, after one that's cut short or is plain text. After a cut
  it can even count as the first sender's.
- A message in a stranger's text counts if that text was saved unquoted with no exact Content-Length.
- A cut in a one-part message's last cell can go unnoticed if a line break is then added, even in an encoded
  file. So +2.1 can be read as +2, or DQ as D.
- Deleted mail counts if it's only labelled Trash by Gmail, or flagged in Thunderbird as deleted on the server.
- A huge X-Keywords field, even a stranger's, is slow to read: 4 MB takes minutes.
- A Content-Length that's too large has the mailbox read into memory as far as it reaches.

**Results files**
- A stray quote in the headings can hide the first row, and then only the file or its other rows get a report.
- If a lone CR joins that row to a quoted heading, there's no report at all.
- A second table is known only by `event` and `mark` in its headings. Without those, its rows are read under
  the first ones.
- A status of `Disqualified` or `(DQ)`, or DQ in a column headed `Pos`, doesn't stop a mark.
- One athlete under two ids, such as bib numbers, is listed twice with no warning.
- An invisible character makes an id a different one, which escapes a ruling on the id that's shown.
- A Turkish name with a dotless ı doesn't match in capitals.

**Warnings and rulings**
- A DQ row with no mark, a wind that's corrected to NWI or +2.04, or a time that's corrected to a slower one
  gets no "still counts" warning, and the earlier mark stays listed.
- That warning only comes from an update that reads the disallowing row, and never from a later command.
- It's also given wrongly if an athlete has the same mark twice in a day, once with too much wind.
- A slip in a standard, such as 1.53 for 1:53.00, can shut everyone out with no warning.
- `strike --meet` covers two meets if one's name is also another name for the other. `--from` or `--to` avoids it.
- There's no warning if you rename a ruling's meet on only some of its days, or give its name to another
  meet, though struck results can return. The numbers in `rulings` show it.

**The season's folder**
- A file that's a link to one outside the folder is refused, so two seasons can't share a roster.
- A rulings.json that's a link to a missing file is taken for no rulings.

## Working on it

NOTES.md has the rules that must always hold, and the finer ones. src/main.stet has the commands, and each
other module says at its top what it's for. A module's tests are beside it, and src/whole_runs/ tests whole
commands, with a file for each subject. `stet prove --list-claims` lists every claim.
