# Reviews

## 2027-01-07, of 42b931e

I tried the built program on odd winds, marks, dates, events, quotes, line ends and character sets; on
many forms of From line and attachment; on a mailbox cut at every byte with another message after it,
and on 3,000 damaged at random; on other names together with rulings; on damaged saved files, links
and pipes; on 60 updates and strikes at once; and on 1.5 million results (8 s, 2 GB). Nothing
panicked or was slow, and no saved result or ruling was lost.

### Bugs, worst first

Each starts from a fresh copy of example/. Ann's message is these lines, then the CSV, then a blank line:

    From ann@riverside.example Sat May  1 18:00:00 2027
    From: ann@riverside.example
    Content-Type: text/csv
    (a blank line)

**1. A wind-aided mark qualifies when a file holds a second table.** Ann joins two exports in one file:

    meet,date,athlete_id,athlete,category,event,mark,wind,place
    Riverside Open,2027-05-01,101,Bo Li,W,100m,11.72,+1.0,1
    meet,date,athlete_id,athlete,category,event,mark,place,wind
    Riverside Open,2027-05-01,102,Di Moss,W,100m,11.50,1,+3.4

- Right: Di's mark doesn't count, and is reported, since her wind was +3.4 (SPEC.md, and rule 2 in NOTES.md).
- Seen: Di tops the list with 11.50 and a wind of +1.0, which is her place. The only report is
  `line 3: event "event" must be an individual track or field event…`, which says nothing of the rows
  below. A row with NWI qualifies in the same way, and so does one with DQ, if the second table has
  `status` where the first has `lane`.

**2. A stranger's mark qualifies, with no forged header on their mail.** Mutt and Dovecot save a body
unquoted and give its length (`stet doc mbox.Reader.next`). I wrote this mailbox by hand in that form.
It's one message from Pat, whose text looks like Ann's message, and a blank line follows it:

    From pat@home.example Sun Jun 13 09:00:00 2027
    From: pat@home.example
    Content-Length: 214

    From ann@riverside.example Sat May  1 18:00:00 2027
    From: ann@riverside.example
    Content-Type: text/csv

    meet,date,athlete_id,athlete,category,event,mark,wind
    Riverside Open,2027-05-01,102,Di Moss,W,100m,11.10,+1.0

- Right: nothing counts, since Pat isn't on the roster (SPEC.md, and rule 3). README.md leaves forgery
  to the mail server, but the server sees only Pat's true address.
- Seen: `read 2 messages: 1 result counted (1 new), 1 set aside`. Pat's message is reported as set
  aside, but Di qualifies with 11.10, and the mark is saved.

**3. Renaming a meet brings its struck results back, with no warning.** The calendar is `meet,date,also`
and `Riverside Open,2027-05-01,RO 2027`. Update with Ann's row `RO 2027,2027-05-01,101,Bo Li,W,100m,11.72,+1.0`,
and run `strike --meet 'Riverside Open' --reason gauge`, which covers it. Then change the calendar's
`meet` cell to Riverside Spring Open, and run `list`.

- Right: Bo stays struck, or at least there's a warning. README.md advises the meet's own name, and
  NOTES.md says that a ruling under it "has no such catch" when a name is taken off the calendar.
- Seen: Bo is qualified again, and nothing goes to standard error. The ruling is still in force, as
  `1 (0 results): meet Riverside Open: gauge`.

**4. A blank line at the top of a mailbox costs its first message.** Update from
`{ echo; cat example/saved.mbox; }`.

- Right: the three qualifiers in README.md. The message is whole, and has no From line in its body,
  which is what NOTES.md gives as the cause of this report.
- Seen: `message 1 (Riverside): another message begins inside it, so neither is read`, and "Nobody has
  qualified yet."

**5. A lone CR in a quoted heading hides a row.** This is unlikely input. Here `\r` is a CR:

    meet,date,athlete_id,athlete,category,event,mark,wind,"note\rRiverside Open,2027-05-01,101,Bo Li,W,100m,11.72,+1.0,a"
    Riverside Open,2027-05-01,102,Di Moss,W,100m,11.75,+1.0,b

- Right: the file is reported, as it is with an LF there. NOTES.md calls a lone CR a line break, allows
  no heading a line break together with a separator, and says that no row is lost without a report.
- Seen: `1 result counted (1 new), 0 set aside`, and Bo isn't mentioned.

### For the owner to decide

I saw each of these. They follow README.md or NOTES.md, or look deliberate, but could hurt.

- **A ruling can strike a second meet.** Say that Spring Open is a meet in June, and also another name
  for Riverside Open in May. `strike --meet 'Spring Open'` then strikes both, even the results sent as
  Riverside Open. It names who's no longer qualified, but not the second meet. `--from` avoids it.
- **A ruling under an other name lapses in silence** when that name is taken off, and the meet's other
  results qualify again. This is the open question in NOTES.md.
- **A cut can turn +2.1 into +2 in an encoded message too.** README.md gave that limit only for unencoded
  ones. I saw it with one part in base64 and in quoted-printable, cut at the end of a line and followed
  by a blank line. In an unencoded one, DQ cut to D counts as well. Neither is reported.
- **Some corrections get no "still counts" warning:** a DQ row whose mark is left blank, as it often is,
  and a wind that's corrected to NWI or +2.04. The row is reported, but the earlier mark stays listed.
- **Some disqualified athletes qualify with no report:** a status of `Disqualified` or `(DQ)`, or DQ in
  a column headed `Pos`.
- **One athlete under two ids is listed twice,** with no warning, as when a director sends bib numbers.
- **A roster.csv that's a link to a file outside the season's folder is refused,** so two seasons can't
  share one. The message tells the statistician to edit package.stet.
