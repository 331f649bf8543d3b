# Notes

## Rules that must always hold
1. A mark that's read and written back is the same mark, character for character.
2. In a wind-affected event, a mark counts only with a reading of at most +2.0 m/s.
3. A mark never counts unless its sender is on the roster, and the calendar gives its meet's name, as
   `meet` or as `also`, for its date. So a message from a stranger's own address never gives a counted mark.
4. Every counted mark comes from one line of a director's file. That's never a row whose status or place
   says DQ, DSQ, DNF or DNS, or a row below a different set of headings.
5. Nothing is dropped in silence: each message, file or row that doesn't count is reported, with why. A row
   that a stray quote joins to the headings needs no report of its own, since the file or its other rows get one.
6. Adding results never makes an athlete's best counted mark worse, so mail alone never does.
7. An athlete is listed exactly when a counted mark of theirs meets the standard. They're listed once for a
   category and event, with their best, however many leading zeros their number was sent with.
8. A result that a ruling in force covers never counts, however often or by whom it's mailed. A ruling
   touches no other result, and after `restore` the lists are just as if it had never been made.
9. Rulings are numbered from 1, and no number is reused.
10. Every command warns of each ruling in force whose meet isn't on the calendar for any of its dates.
11. A run that fails, is interrupted or overlaps another loses no saved result or ruling.

README.md's limits say where a mailbox or a file can defeat rules 3 to 5.

## Other rules

### Senders and messages
- The `From:` field is enough to name the sender, whatever a spam label says. No signature is checked.
- A message is set aside whole if it's damaged, marked as deleted, or not from exactly one address.
- A `From:` field in the message's character set isn't from exactly one address if its bytes, read as a mail
  server would read them, give another. If they give none, the address has to begin or end the field, with
  no full stop in the rest of it after an @.
- A message's files aren't opened unless its sender is on the roster.
- Any rostered director may report any sanctioned meet.
- Results in a message's text aren't read, and a message that's forwarded as an attachment is reported but
  not opened.
- A message with one part is taken to be cut short if no blank line follows it in the mailbox and its
  file doesn't end with a line break. A cut just after a row isn't noticed, and the rows above it count.
- The "folder internal data" message with which some mail programs begin a file isn't reported.

### Messages that run together
They're all set aside under one report, and are one message in the reports' numbers and in the tally. Any one
of these signs is enough. A `From:` line is one that begins that way, in any case.
- A body has an unquoted separator line that the mailbox wasn't split at, with a `From:` field below it.
- There's a `From:` line in a one-part message's results, or after a message's last part. There, `From:` in the
  middle of a line is enough too, if there's also a `Content-Type:` line.
- Any other one-part message has a `From:` line in its body, and either a `Content-Type:` line or a uuencoded
  file below the `From:` line. So a director's reply that quotes a `From:` line above such a file is set aside.
- There's a `From:` line in any of a message's parts, and the body gives the message's own boundary again,
  as `boundary=`.
- A Content-Length takes in further messages, and ends where one of them does. That's just before the next
  separator line or the file's end, or one line break earlier, or after any line if that message shows one
  of the signs above. Every such field in a header is heeded, and so are those of the messages that it takes
  in. Any other Content-Length is ignored.

### CSV files
- Cells may be separated by commas, semicolons, tabs or bars.
- An attachment that names no character set has to be UTF-8.
- A bad row costs only that row. Broken quoting, or a needed column that's missing or repeated, costs
  the whole attachment. Two wind columns only cost the rows that need a reading.
- There may be any number of `status` and `place` columns.
- Below the headings, a row with a line break in any cell is bad, even if it's a real note in a column
  that isn't read. Its report gives its first line and its last. A blank row is still passed over.
  A lone CR is a line break too, but doesn't add to the line numbers.
- A heading can have a line break, but not an LF together with a separator.
- A later row of a director's file that has both `event` and `mark` as cells is taken for headings, even
  between two stray quotes. The first headings again, in order, are only a bad row. Any others, even with just
  an extra blank cell, get a report, as does each row below them. The rows above still count.
- A second table with another separator has its rows reported for their length.
- A later heading may begin with a byte-order mark, but one just before a quote is broken quoting.
- A mistake in the season's own files, or a mailbox that can't be read, stops the run with nothing saved.

### Marks and the lists
- A mark needs both decimal places and no leading zero. So 10.9 (perhaps a hand time), 7.8, 10.21w,
  0.00, DNF and times with hours are set aside. 62.34 and 1:02.34 are equal, and each is shown as sent.
- A wind reading that's blank or NWI is missing. One that's finer than a tenth is set aside, not rounded,
  and so is one with an exponent. Indoor marks need a reading like any others.
- Relays, combined events and road races such as the marathon are set aside.
- Addresses, meets, other names, categories and ids match whatever their case. All but addresses also ignore
  extra spaces.
- Ids made only of the digits 0 to 9 match whatever their leading zeros, in saved results and in the
  warnings too. So 0 and 000 are one id, but A01 isn't A1. A row shows the id that came with its mark.
- A best is kept for each id, category and event, and a mark only meets its own category's standard.
- The list is sorted by category, event and mark. Of two equal marks, the earlier comes first or is kept.
  On the same day, the lower id comes first (compared as text, without a number's leading zeros), and
  the one that was read first is kept.
- In `bests`, the Qualified column says "yes", gives the standard that was missed, or says that there's none.
- A director, a meet or a meet's other name that's taken off stops counting, saved marks included,
  until it's put back.

### A meet's other names
- A result under another name is from that row's meet for the rulings and the warnings too. One that's sent
  under the meet's own name is shown as it was sent.
- One name for two meets on one date, even if it's the own name of one, stops every command with exit
  code 2. The message gives the name, both meets and the later row's line.
- A blank `also` gives no name, and the meet's own name there changes nothing. If two rows give the same
  other name and spell their meet differently, the first spelling is shown.
- Two `also` columns are a mistake in the calendar, unless both are blank.
- A result is saved under the name that it was sent with. So one that's sent under two names is saved
  twice, and is two in the tallies and in the number that a ruling covers.

### Rulings
- A ruling's values match as they do in a director's file, and a mark by what it's worth.
- `--meet` fits a result if it's a name of that result's meet on that result's date, as the calendar now
  stands, or if it's the name that the result was sent with.
- `strike` is refused with `--from` after `--to`, with an option given twice, or with a value or reason that's
  blank, can't be read or has a line break (LF or CR). A mark with minutes can't be read for a field event,
  and nor can text that isn't UTF-8. `restore` is refused for a number that isn't in force.
- A ruling that covers nothing yet is kept, with a warning. So is one that repeats another, without one.
- The number of results that a ruling covers includes those that another covers too, and those that no
  longer count. A result that two directors sent is saved twice, and so is two.
- `update` reports a struck row after the other things that it set aside, under the lowest ruling that
  covers it, and doesn't tally it as counted or new. A row that wouldn't count anyway gets that reason.
- `rulings` shows a tab or another control character in a value or a reason as U+FFFD, as the lists do.
- If the saved rulings are damaged, every command exits with 2.

### Warnings
- Every command warns of saved marks that no longer count, of marks with no standard, and of an id
  that has two names. Athletes who share an id, such as N/A, count as one.
- Every command warns that a counted mark, best or not, looks impossible if it's a time under half its
  standard, or a distance or height over twice it. The mark still counts.
- `update` warns that a result still counts if a row in this mail has its id, event, meet, date and
  mark, and is set aside for its status, its place or a wind over +2.0. The row's name and category
  needn't match. A row below different headings causes no such warning.
- Results with the same id, event, meet, date and mark share one warning of each of those two kinds.
- Struck results cause no warnings. A ruling whose meet isn't on the calendar does, even if it still covers
  results or names an athlete too. That warning gives the name as it was typed, and comes before those on marks.
