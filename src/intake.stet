// Sorts saved mail into the results that count, and everything else, which is set aside.
import system
import extra/mbox
import ./eligibility
import ./mail
import ./names { Address }
import ./results { Performance }
import ./season { Season }

pub type Intake {
  pub readonly message_count: Int = 0,
  pub readonly counted: List<Performance> = [],
  // Each says where something was found, and what's wrong.
  pub readonly set_aside: List<Text> = [],
}

pub fn Intake.new() -> Intake { Intake {} }

// Reads an mbox file, which `next_chunk` supplies a piece at a time.
pub fn Intake.add_mailbox<E>(
  edit self,
  season: Season,
  name: Str,
  next_chunk: fn() -> List<u8>? fails E,
) {
  var reader = mbox.Reader.new(), number = 0
  reader.max_message_bytes = system.no_limit

  // Any sender can write a Content-Length, and a false one could hide the next message in theirs.
  reader.trusts_content_length = false

  loop {
    var message = reader.next(() => next_chunk()) else return
    if message.is_folder_data() { continue }
    number += 1
    @message_count += 1

    var place = "{name}, message {number}"
    if mail.subject_of(message.bytes) is some(subject) { place.add(" ({subject})") }

    // Mail programs leave a deleted message in the file until it's compacted.
    if message.take_flags().standard.has(:deleted) {
      @set_aside.push("{place}: it's marked as deleted")
    } else {
      @add_message(season, place, message.bytes)
    }
  }
}

fn Intake.add_message(edit self, season: Season, place: Str, message: [u8]) {
  letter = mail.open(message) catch e { return @set_aside.push("{place}: {e.reason}") }

  // `eligibility` would refuse each row anyway, but a stranger's mail only deserves one line.
  if not season.roster.has(letter.sender) {
    return @set_aside.push("{place}: {letter.sender} isn't on the roster")
  }

  if letter.attachments.is_empty() { @set_aside.push("{place}: nothing is attached") }
  for attachment in letter.attachments {
    file_place = "{place}, {attachment.name}"
    match attachment.content {
      :csv(text) => @add_file(season, file_place, letter.sender, text)
      :unusable(reason) => @set_aside.push("{file_place}: {reason}")
    }
  }
}

fn Intake.add_file(edit self, season: Season, place: Str, sender: Address, text: Str) {
  lines = results.read_file(text, sender) catch problem {
    return @set_aside.push("{place}, {problem}, so the whole file is left out")
  }

  if lines.is_empty() { @set_aside.push("{place}: it has no results") }
  for line in take lines {
    match take line {
      :unreadable(problem) => @set_aside.push("{place}, {problem}")
      :readable(number, performance) => match eligibility.refusal(season, performance) {
        some(refusal) => @set_aside.push("{place}, line {number}: {refusal.explain(performance)}")
        none => @counted.push(performance)
      }
    }
  }
}
