// Sorts saved mail into the eligible results, and everything else, which is set aside.
import extra/mime
import ./eligibility { counts }
import ./mail
import ./mailboxes { Stored }
import ./meets { Calendar }
import ./names { Address }
import ./results { Attempt, Line, MeetResult, states }
import ./rulings { Register, is_struck }
import ./run_together
import ./season { Season }

// Dovecot and Alpine begin a mailbox with a message of their own, which isn't mail.
const folder_data_subject = "DON'T DELETE THIS MESSAGE -- FOLDER INTERNAL DATA"

// A line of an attached file, as the reports name it.
data Origin { place: Frozen<Text>, line: Size }

// It knows nothing of the rulings, so they can't change what's saved, or in what order.
pub type Intake {
  pub readonly message_count: Int = 0,
  // These count unless a ruling strikes them.
  pub readonly eligible: List<MeetResult> = [],
  origins: List<Origin> = [],
  // Each says where something was found, and what's wrong.
  pub readonly set_aside: List<Text> = [],
  // What the rows that were set aside for their status, their place or a tailwind are about.
  pub readonly disallowed: Set<Attempt> = Set(),
}
  claim @origins.size == @eligible.size

pub fn Intake.new() -> Intake { Intake {} }

// Reads an mbox file, which `next_chunk` supplies a piece at a time.
pub fn Intake.add_mailbox<E>(
  edit self,
  season: Season,
  name: Str,
  next_chunk: fn() -> List<u8>? fails E,
) {
  // No result is lost, and each message that's numbered gives a result or a report.
  claim every meet_result in old @eligible { @eligible.has(meet_result) }
  claim (old @set_aside).is_prefix_of(@set_aside)
  claim @outcome_count() - (old self).outcome_count() >= @message_count - old @message_count

  var reader = run_together.Reader.new(), number = 0, is_at_start = true
  loop {
    var found = reader.next(() => next_chunk()) else return
    edit stored = found.stored
    subject = mail.subject_of(stored.message.bytes)
    is_first = replace(edit is_at_start, false)

    // `is_folder_data` only looks for a field that any sender can write.
    is_folder_data = is_first and stored.message.is_folder_data() and subject == folder_data_subject
    if is_folder_data and not found.runs_into_another { continue }
    number += 1
    @message_count += 1

    var place = "{name}, message {number}"
    if subject is some(text) { place.add(" ({text})") }

    if found.runs_into_another {
      @set_aside.push("{place}: another message begins inside it, so neither is read")
    } else if stored.message.take_flags().standard.has(:deleted) {
      // Mail programs leave a deleted message in the file until it's compacted.
      @set_aside.push("{place}: it's marked as deleted")
    } else {
      @add_message(season, place, stored)
    }
  }
}

fn Intake.add_message(edit self, season: Season, place: Str, stored: Stored) {
  // What's eligible is exactly what the rules allow of the message's files, under its own sender.
  claim every meet_result: MeetResult {
    @eligible.has(meet_result)
      == ((old @eligible).has(meet_result)
        or (mail.open(stored) returns letter
          and is_attached(letter.attachments(), letter.sender, meet_result)
          and counts(season, meet_result)))
  }

  // There's a result or a report for each row of each file, or else a report on the message.
  claim (old @set_aside).is_prefix_of(@set_aside)
  claim @outcome_count() - (old self).outcome_count()
    == if mail.open(stored) returns letter and season.roster.has(letter.sender) {
      max(letter.attachments().sum(attachment => outcomes_owed(attachment)), 1)
    } else {
      1
    }

  // Anyone can send mail, and finding its files can take far more memory than its size.
  claim before mime.Part.attachments(_) {
    last mail.open returned opened and season.roster.has(opened.sender)
  }

  letter = mail.open(stored) catch e { return @set_aside.push("{place}: {e.reason}") }

  // `eligibility` would refuse each row anyway, but a stranger's mail only deserves one line.
  if not season.roster.has(letter.sender) {
    return @set_aside.push("{place}: {letter.sender} isn't on the roster")
  }

  attachments = letter.attachments()
  if attachments.is_empty() { @set_aside.push("{place}: nothing is attached") }
  spec start = @outcome_count()
  for at, attachment in attachments {
    invariant @outcome_count() == start + attachments[..at].sum(done => outcomes_owed(done))
    invariant (old @set_aside).is_prefix_of(@set_aside)
    invariant every meet_result: MeetResult {
      @eligible.has(meet_result)
        == ((old @eligible).has(meet_result)
          or (is_attached(attachments[..at], letter.sender, meet_result)
            and counts(season, meet_result)))
    }

    file_place = "{place}, {attachment.name}"
    match attachment.content {
      :csv(text) => @add_file(season, file_place, letter.sender, text)
      :unusable(reason) => @set_aside.push("{file_place}: {reason}")
    }
  }
}

fn Intake.add_file(edit self, season: Season, place: Str, sender: Address, text: Str) {
  claim every meet_result: MeetResult {
    @eligible.has(meet_result)
      == ((old @eligible).has(meet_result)
        or (is_in_file(text, sender, meet_result) and counts(season, meet_result)))
  }

  claim (old @set_aside).is_prefix_of(@set_aside)
  claim @outcome_count() == (old self).outcome_count() + outcomes_owed_for_file(text)

  // Each row is eligible, or has a report that gives its line.
  claim if results.read_rows(text) returns rows {
    every row in rows {
      (any meet_result in @eligible { states(row, sender, meet_result) })
        or has_report(@set_aside, place, row.line)
    }
  }

  // A disqualified athlete's row is reported, even if the same result counts from another.
  claim if results.read_rows(text) returns rows {
    every row in rows {
      if results.is_stopped(row) { has_report(@set_aside, place, row.line) }
    }
  }

  lines = results.read_file(text, sender) catch problem {
    return @set_aside.push("{place}, {problem}, so the whole file is left out")
  }

  if lines.is_empty() { return @set_aside.push("{place}: it has no results") }
  shared_place = Frozen.of(copy place)
  spec all_lines = lines
  for at, line in take lines {
    invariant @outcome_count() == (old self).outcome_count() + at
    invariant every meet_result: MeetResult {
      @eligible.has(meet_result)
        == ((old @eligible).has(meet_result)
          or (counts(season, meet_result) and any done in all_lines[..at] {
            done is :readable(_, found) and found == meet_result
          }))
    }

    invariant every done in all_lines[..at] { @has_settled(place, done) }

    @add_line(season, shared_place, line)
  }
}

fn Intake.add_line(edit self, season: Season, place: Frozen<Text>, take line: Line) {
  claim if old line is :readable(number, meet_result) and counts(season, meet_result) {
    @eligible == old @eligible + [meet_result]
      and @set_aside == old @set_aside
      and @origins == old @origins + [Origin { place, line: number }]
  } else {
    @eligible == old @eligible
      and @origins == old @origins
      and @set_aside.last() is some(report)
      and @set_aside == old @set_aside + [report]
  }

  claim @has_settled(place, old line)

  match take line {
    :unreadable(problem) => @set_aside.push("{place}, {problem}")
    :stopped(problem, attempt) => {
      @set_aside.push("{place}, {problem}")
      if attempt is some(known) { _ = @disallowed.add(known) }
    }
    :readable(number, meet_result) => match eligibility.refusal(season, meet_result) {
      some(refusal) => {
        @set_aside.push("{place}, line {number}: {refusal.explain(meet_result)}")
        if refusal is :wind_aided { _ = @disallowed.add(meet_result.attempt()) }
      }
      none => {
        @eligible.push(meet_result)
        @origins.push(Origin { place, line: number })
      }
    }
  }
}

// Returns what the statistician is told: a report on each thing that's set aside, and then a tally.
// `added` are the results that hadn't been saved before.
pub fn Intake.explain(
  self,
  register: Register,
  calendar: Calendar,
  added: [MeetResult],
) -> List<Text> {
  struck_rows = @struck_rows(register, calendar)
  new_count = added.count(meet_result => register.ruling_on(calendar, meet_result) is none)
  var lines = (@set_aside + struck_rows).map(report => "set aside: {report}")
  lines.push(@tally(struck_rows.size, new_count))
  lines
}

fn Intake.tally(self, struck_count: Int, new_count: Int) -> Text {
  messages = @message_count.with_noun("message", "messages")
  counted = (@eligible.size - struck_count).with_noun("result", "results")
  set_aside = (@set_aside.size + struck_count).with_commas()
  "read {messages}: {counted} counted ({new_count.with_commas()} new), {set_aside} set aside"
}

// Returns a report, like those in `set_aside`, on each row that would count but for a ruling.
fn Intake.struck_rows(self, register: Register, calendar: Calendar) -> List<Text> {
  claim result.size == @eligible.count(meet_result => is_struck(register, calendar, meet_result))
  claim every at, meet_result in @eligible {
    if is_struck(register, calendar, meet_result) {
      has_report(result, @origins[at].place, @origins[at].line)
    }
  }

  var reports = List<Text>()
  for at, meet_result in @eligible {
    ruling = register.ruling_on(calendar, meet_result) else continue
    Origin { place, line } = @origins[at]
    reason = "it's struck by ruling {ruling.number}: {ruling.terms.reason}"
    reports.push("{place}, line {line}: {meet_result.brief()}: {reason}")
  }

  reports
}

// The claims use these terms.
spec fn is_in_file(text: Str, sender: Address, meet_result: MeetResult) -> Bool {
  results.read_rows(text) returns rows and any row in rows { states(row, sender, meet_result) }
}

spec fn is_attached(
  attachments: [mail.Attachment],
  sender: Address,
  meet_result: MeetResult,
) -> Bool {
  any attachment in attachments {
    attachment.content is :csv(text) and is_in_file(text, sender, meet_result)
  }
}

spec fn Intake.outcome_count(self) -> Int { @eligible.size + @set_aside.size }

spec fn outcomes_owed(attachment: mail.Attachment) -> Int {
  claim result >= 1

  if attachment.content is :csv(text) { outcomes_owed_for_file(text) } else { 1 }
}

spec fn outcomes_owed_for_file(text: Str) -> Int {
  if results.read_rows(text) returns rows { max(rows.size, 1) } else { 1 }
}

spec fn has_report(reports: [Text], place: Str, line: Int) -> Bool {
  any report in reports { report.starts_with(place + ", line " + decimal(line) + ": ") }
}

spec fn Intake.has_settled(self, place: Str, line: Line) -> Bool {
  match line {
    :readable(number, meet_result) =>
      @eligible.has(meet_result) or has_report(@set_aside, place, number)
    :stopped(problem, _) | :unreadable(problem) => has_report(@set_aside, place, problem.line)
  }
}
