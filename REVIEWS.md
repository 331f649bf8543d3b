# Reviews

## 2027-01-07, of 42b931e

I tried the built program on odd winds, marks, dates, events, quotes, line ends and character sets; on
many forms of From line and attachment; on a mailbox cut at every byte with another message after it,
and on 3,000 damaged at random; on other names together with rulings; on damaged saved files, links
and pipes; on 60 updates and strikes at once; and on 1.5 million results (8 s, 2 GB). Nothing
panicked or was slow, and no saved result or ruling was lost.

### Bugs, worst first

Each starts from a fresh copy of example/. Ann's message is these lines, then the CSV, then a blank line:

    From ann@riverside.example Sat May  1 18:00:00 2027
    From: ann@riverside.example
    Content-Type: text/csv
    (a blank line)

**1. A wind-aided mark qualifies when a file holds a second table.** Ann joins two exports in one file:

    meet,date,athlete_id,athlete,category,event,mark,wind,place
    Riverside Open,2027-05-01,101,Bo Li,W,100m,11.72,+1.0,1
    meet,date,athlete_id,athlete,category,event,mark,place,wind
    Riverside Open,2027-05-01,102,Di Moss,W,100m,11.50,1,+3.4

- Right: Di's mark doesn't count, and is reported, since her wind was +3.4 (SPEC.md, and rule 2 in NOTES.md).
- Seen: Di tops the list with 11.50 and a wind of +1.0, which is her place. The only report is
  `line 3: event "event" must be an individual track or field event…`, which says nothing of the rows
  below. A row with NWI qualifies in the same way, and so does one with DQ, if the second table has
  `status` where the first has `lane`.

**2. A stranger's mark qualifies, with no forged header on their mail.** Mutt and Dovecot save a body
unquoted and give its length (`stet doc mbox.Reader.next`). I wrote this mailbox by hand in that form.
It's one message from Pat, whose text looks like Ann's message, and a blank line follows it:

    From pat@home.example Sun Jun 13 09:00:00 2027
    From: pat@home.example
    Content-Length: 214

    From ann@riverside.example Sat May  1 18:00:00 2027
    From: ann@riverside.example
    Content-Type: text/csv

    meet,date,athlete_id,athlete,category,event,mark,wind
    Riverside Open,2027-05-01,102,Di Moss,W,100m,11.10,+1.0

- Right: nothing counts, since Pat isn't on the roster (SPEC.md, and rule 3). README.md leaves forgery
  to the mail server, but the server sees only Pat's true address.
- Seen: `read 2 messages: 1 result counted (1 new), 1 set aside`. Pat's message is reported as set
  aside, but Di qualifies with 11.10, and the mark is saved.

**3. Renaming a meet brings its struck results back, with no warning.** The calendar is `meet,date,also`
and `Riverside Open,2027-05-01,RO 2027`. Update with Ann's row `RO 2027,2027-05-01,101,Bo Li,W,100m,11.72,+1.0`,
and run `strike --meet 'Riverside Open' --reason gauge`, which covers it. Then change the calendar's
`meet` cell to Riverside Spring Open, and run `list`.

- Right: Bo stays struck, or at least there's a warning. README.md advises the meet's own name, and
  NOTES.md says that a ruling under it "has no such catch" when a name is taken off the calendar.
- Seen: Bo is qualified again, and nothing goes to standard error. The ruling is still in force, as
  `1 (0 results): meet Riverside Open: gauge`.

**4. A blank line at the top of a mailbox costs its first message.** Update from
`{ echo; cat example/saved.mbox; }`.

- Right: the three qualifiers in README.md. The message is whole, and has no From line in its body,
  which is what NOTES.md gives as the cause of this report.
- Seen: `message 1 (Riverside): another message begins inside it, so neither is read`, and "Nobody has
  qualified yet."

**5. A lone CR in a quoted heading hides a row.** This is unlikely input. Here `\r` is a CR:

    meet,date,athlete_id,athlete,category,event,mark,wind,"note\rRiverside Open,2027-05-01,101,Bo Li,W,100m,11.72,+1.0,a"
    Riverside Open,2027-05-01,102,Di Moss,W,100m,11.75,+1.0,b

- Right: the file is reported, as it is with an LF there. NOTES.md calls a lone CR a line break, allows
  no heading a line break together with a separator, and says that no row is lost without a report.
- Seen: `1 result counted (1 new), 0 set aside`, and Bo isn't mentioned.

### For the owner to decide

I saw each of these. They follow README.md or NOTES.md, or look deliberate, but could hurt.

- **A ruling can strike a second meet.** Say that Spring Open is a meet in June, and also another name
  for Riverside Open in May. `strike --meet 'Spring Open'` then strikes both, even the results sent as
  Riverside Open. It names who's no longer qualified, but not the second meet. `--from` avoids it.
- **A ruling under an other name lapses in silence** when that name is taken off, and the meet's other
  results qualify again. This is the open question in NOTES.md.
- **A cut can turn +2.1 into +2 in an encoded message too.** README.md gave that limit only for unencoded
  ones. I saw it with one part in base64 and in quoted-printable, cut at the end of a line and followed
  by a blank line. In an unencoded one, DQ cut to D counts as well. Neither is reported.
- **Some corrections get no "still counts" warning:** a DQ row whose mark is left blank, as it often is,
  and a wind that's corrected to NWI or +2.04. The row is reported, but the earlier mark stays listed.
- **Some disqualified athletes qualify with no report:** a status of `Disqualified` or `(DQ)`, or DQ in
  a column headed `Pos`.
- **One athlete under two ids is listed twice,** with no warning, as when a director sends bib numbers.
- **A roster.csv that's a link to a file outside the season's folder is refused,** so two seasons can't
  share one. The message tells the statistician to edit package.stet.

## 2027-01-07, of 20cffdb

The code hasn't changed since the review above, so its bugs are still open, and these are numbered on
from them. I looked where it didn't: a From line in other character sets; dozens of kinds of large or
deeply nested mail from a stranger; signed, related and Apple Mail layouts; mail programs' flags;
ordinary text that resembles a From line; a mailbox rewritten while it's read; names in other alphabets;
the largest marks and winds, saved and read back; a sheet of 16,384 columns or a million blank rows; odd
options, ruling numbers and season paths; and a save that runs out of room. Nothing panicked, and no
saved result or ruling was lost.

### Bugs, worst first

Each starts from a fresh copy of example/, with these set in the shell:

    H=meet,date,athlete_id,athlete,category,event,mark,wind
    DI='Riverside Open,2027-05-01,102,Di Moss,W,100m,11.10,+1.0'

**6. A stranger can pass for a director by choosing their message's character set.** Unlike bug 2, this
works however the mailbox was saved. Pat's From line has Ann's address only inside the quoted name:

    printf 'From pat@home.example Sun Jun 13 09:00:00 2027
    From: "\203\\" <ann@riverside.example> (" <pat@home.example> (\203\\))
    Content-Type: text/csv; charset=shift_jis\n\n%s\n%s\n\n' "$H" "$DI" > mail

- Right: nothing counts, since Pat isn't on the roster (SPEC.md, and rule 3 in NOTES.md). README.md leaves
  forgery to the mail server, but the address here is Pat's own. Python's mail parser reads it as
  pat@home.example, and so does this program with `charset=utf-8`. I had no mail server to try.
- Seen: `read 1 message: 1 result counted (1 new), 0 set aside`. Di qualifies with 11.10, and results.json
  has her mark as sent by ann@riverside.example. Big5 and GBK do the same, with `\263` for `\203`.

**7. A message that's added to a mailbox without its separator line is lost, with no report.** `update`
refuses a single saved message (.eml), so the statistician adds it to the mailbox:

    printf 'From: kim@hilltop.example\nContent-Type: text/csv\n\n%s\n%s\n' "$H" "$DI" > kim.eml
    cat example/saved.mbox kim.eml > mail

- Right: Di's mark counts, or Kim's message is reported (rule 6, "Nothing is dropped in silence").
- Seen: just the output in README.md, `read 3 messages: 5 results counted (5 new), 4 set aside`, with no
  word of a fourth. It's also lost after a director's message with several parts.
- After a director's message with one part, its rows count as that director's, even if it's from Pat, which
  breaks rule 3. Its header lines and its headings are reported as bad rows, but Di qualifies.

**8. One message from a stranger makes an update take minutes.** The time goes up fourfold when its
X-Keywords field doubles:

    { printf 'From pat@home.example Sun Jun 13 09:00:00 2027\nFrom: pat@home.example\nX-Keywords:'
      seq -f ' k%.0f' 0 439999; printf '\nx\n\n'; } > mail

- Right: it's set aside at once. The same 3.8 MB under another field's name takes 0.06 s.
- Seen: 236 s, and then the right report. 1.9 MB takes 56 s, and 0.9 MB takes 16 s. Each update from that
  mailbox has to read it again. Many mail servers limit a header's size, and 85 KB takes under a second.

**9. A director's own words can cost their whole message.** In example/saved.mbox, replace the first
"The results are attached." with a reply that quotes the statistician, with no blank line between:

    The results are attached. From 14:00 on 1 May 2027 we used a new gauge.
    -----Original Message-----
    From: stats@federation.example

- Right: the three qualifiers in README.md. The mailbox is sound, and no line of the text begins with
  "From ", so no mail program would quote one.
- Seen: `message 1 (Riverside): another message begins inside it, so neither is read`, and "Nobody has
  qualified yet."
- In a mailbox saved as in bug 2, with a true Content-Length, a line that begins with that second sentence
  is enough. Ann's message is then reported as two, one "damaged" and one not "from exactly one address".

**10. A Turkish name doesn't match in capitals.** The calendar is `meet,date` and `Işık Kupası,2027-05-01`,
and Ann's row gives the meet as `IŞIK KUPASI`.

- Right: it counts. NOTES.md says that meets match whatever their case, and TICKET.md says so of other names.
- Seen: `IŞIK KUPASI on 2027-05-01 isn't on the calendar`, and the same if the name is in `also`. German
  and Greek names matched.

### For the owner to decide

I saw each of these. They follow README.md or NOTES.md, or look deliberate, but could hurt.

- **A stranger's file counts if a director forwards it inline,** with the file attached to their own message,
  even just to ask "Is this genuine?". There's no report. Only a message that's forwarded as an attachment is refused.
- **The "still counts" warning is given only by an update that reads the disallowing row.** The next `list`
  shows the disqualified mark with no warning. If the DQ row is read first, and the mark comes in a later
  update from another mailbox, there's never one.
- **That warning can also be wrong.** If Ed jumps 7.81 with +2.4 and again with +1.4, it says that a row
  disallows his legal jump, which invites a ruling that would strike it.
- **A time that's corrected to a slower one gets no warning.** Ann sends 11.10 for Di, and then the same
  row with 12.10. Both count, nothing is reported, and Di stays qualified.
- **An invisible character in an id escapes a ruling.** With U+200E before 101, as text pasted from a web
  page can have, the list has two rows that both show the id 101. `strike --athlete 101` says that Bo is
  "no longer qualified", and still lists her.
- **A slip in a standard can shut everyone out in silence.** With 1.53 for 1:53.00, a 1:50.00 doesn't qualify,
  and there's no warning. Only a mark that's far better than its standard gets one.
- **Some deleted mail counts:** a message that Gmail's export labels Trash, or that has Thunderbird's
  flag for one deleted on the server (`X-Mozilla-Status2: 00200000`).
- **A rulings.json that's a link to a missing file is taken for no rulings.** Struck results count again
  with no warning, and the next ruling is number 1.
