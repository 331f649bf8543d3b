// Notices messages that have run together in a mailbox. Nobody can tell whose parts are whose, so
// they're taken for one, which is set aside. Any one of these signs is enough:
//
// 1. A body has a separator line that the file wasn't split at (`has_missed_separator`).
// 2. A body has another message's header, with no separator line (`has_second_header`).
// 3. A Content-Length ends just where a later message does (`Lengths`). All that it takes in may be
//    the first sender's text, which was saved unquoted.
//
// A separator line begins "From ", and is the mailbox's. A From: field is a message's own, and
// names its sender.
import extra/mbox
import extra/mime
import ./mail
import ./mailboxes { Piece, Stored }

// One message, or several that have run together, in which case `stored` begins with the first.
pub data Found { stored: Stored, runs_into_another: Bool }

// What was found in one piece of the file, before its Content-Length fields have been followed.
data Pending { found: Found, start: Size, stated_ends: List<Int> }

pub type Reader {
  mailbox: mailboxes.Reader,
  // The pieces that were read to see where a Content-Length ends, and haven't been returned.
  ahead: Deque<Pending> = Deque(),
  lengths: Lengths = Lengths {},
}

pub fn Reader.new() -> Reader { Reader { mailbox: mailboxes.Reader.new() } }

// Returns what's next in an mbox file, which `next_chunk` supplies a chunk at a time.
pub fn Reader.next<E>(edit self, next_chunk: fn() -> List<u8>? fails E) -> Found? {
  if @ahead.is_empty() { _ = @read_ahead(() => next_chunk()) }
  var first = try @ahead.pop_front()
  var end = @reach_of(first, () => next_chunk())

  // A false length that takes in the start of a message mustn't cancel that message's true one.
  while @ahead.first() is some(following) and following.start < end {
    inside = @ahead.remove(0)
    end = max(end, @reach_of(inside, () => next_chunk()))
    first.found.runs_into_another = true
  }

  first.found
}

// Returns the furthest of a piece's stated ends at which a message does end, or else its start.
fn Reader.reach_of<E>(edit self, piece: Pending, next_chunk: fn() -> List<u8>? fails E) -> Int {
  furthest = piece.stated_ends.max() else return piece.start
  while @mailbox.offset() < furthest and @read_ahead(() => next_chunk()) {}
  piece.stated_ends.filter(end => @lengths.confirmed.has(end)).max() else piece.start
}

// Adds a piece to `ahead`, and returns false if the file has no more.
fn Reader.read_ahead<E>(edit self, next_chunk: fn() -> List<u8>? fails E) -> Bool {
  stored = @mailbox.next(() => next_chunk()) else return false
  piece = @mailbox.last_piece()
  runs_into_another = has_missed_separator(piece.in_file) or has_second_header(stored.message.bytes)
  stated_ends = @lengths.add_stated_in(piece)
  @lengths.confirm_those_in(piece, runs_into_another)
  found = Found { stored, runs_into_another }
  @ahead.push_back(Pending { found, start: piece.start, stated_ends })
  true
}

// Looks for a separator line in the body, with a From: field in the header below it.
fn has_missed_separator(in_file: [u8]) -> Bool {
  var is_in_body = false, is_after_separator = false
  for line in in_file.split('\n') {
    if is_blank_line(line) {
      is_in_body = true
      is_after_separator = false
    } else if is_after_separator {
      if line.first_items(5).equals_no_case_ascii("From:") { return true }
    } else if is_in_body {
      is_after_separator = holds_separator(line)
    }
  }

  false
}

// The library passes over a separator line of an odd form, such as "From root", and one that begins
// in the middle of a line, as it does after an interrupted delivery.
fn holds_separator(line: [u8]) -> Bool {
  if line.starts_with("From ") { return true }

  // ">From " is how a mailbox quotes such a line in a message's own text.
  rest = line[line.skip(0, ">")..].strip_prefix("From ") else line
  at = rest.find_bytes("From ") else return false

  // In the middle of a line, it only counts if the library would have split the file there.
  mbox.parse(concat(["From -\n\n", rest[at..], "\n"])).size == 2
}

// Whether another message seems to have been added to this one, with no separator line.
fn has_second_header(message: [u8]) -> Bool {
  (root, _) = mime.parse(message, mime.Limits {})
  if root.is_multipart {
    after_last_part = message[root.parts.last()?.end else root.body_start..]
    return names_a_sender(after_last_part) or (repeats_boundary(root) and names_a_sender(root.body))
  }

  if mail.is_results_file(root.headers) { return names_a_sender(root.body) }

  // A quoted reply has a From: field too, so it takes a second sign. Files that are uuencoded need
  // no Content-Type, and one below that field could be a stranger's.
  at = find_line(root.body, "From:") else return false
  find_line(root.body, "Content-Type:") is not none
    or root.body[at..].split('\n').any(line => begins_uuencoded_file(line))
}

// After a message that was cut short, the parts of one with the same boundary pass for its own.
fn repeats_boundary(root: mime.Part) -> Bool {
  boundary = root.headers.param_lossy("content-type", "boundary") else return false
  forms = ["\"{boundary}\"", "{boundary};", "{boundary}\n", "{boundary}\r"]
  root.body.contains("boundary=") and forms.any(form => root.body.contains("boundary={form}"))
}

// If the first message had no last line break, the second begins in the middle of a line.
fn names_a_sender(text: [u8]) -> Bool {
  find_line(text, "From:") is not none
    or (text.contains("From:") and find_line(text, "Content-Type:") is not none)
}

// Returns where the first line that has this start is, whatever its case.
fn find_line(text: [u8], start: Str) -> Size? {
  var at = 0
  for line in text.split('\n') {
    if line.first_items(start.size).equals_no_case_ascii(start) { return at }
    at += line.size + 1
  }

  none
}

fn begins_uuencoded_file(line: [u8]) -> Bool {
  line.strip_prefix("begin ")?.first() is some(byte) and byte.is_digit()
}

// The offsets in the file where Content-Length fields say that their messages end.
type Lengths {
  // Those that haven't been reached yet.
  awaited: Heap<Int> = Heap(),
  // Those at which a message did end.
  confirmed: Set<Int> = Set(),
}

// Awaits the ends that a piece's header states, and returns them.
fn Lengths.add_stated_in(edit self, piece: Piece) -> List<Int> {
  ends = content_ends(piece.in_file).filter_map(end => end.checked_add(piece.start))
  for end in ends { @awaited.push(end, (a, b) => a < b) }
  ends
}

// Settles each awaited end that falls in a piece. It has to be given every piece, in order.
fn Lengths.confirm_those_in(edit self, piece: Piece, runs_into_another: Bool) {
  while @awaited.peek() is some(end) and end <= piece.start + piece.in_file.size {
    if may_end_at(piece.in_file, end - piece.start, runs_into_another) { _ = @confirmed.add(end) }
    _ = @awaited.pop((a, b) => a < b)
  }
}

// The last line break before a separator may be the mailbox's, and not the message's. Where two
// messages have run together, the first may end after any line.
fn may_end_at(in_file: [u8], at: Size, runs_into_another: Bool) -> Bool {
  rest = in_file[at..]
  rest.is_empty()
    or rest == "\n"
    or rest == "\r\n"
    or (runs_into_another and in_file[..at].ends_with("\n"))
}

// Every Content-Length counts, since the sender's own may be there beside the mail program's. The
// header ends at a blank line, as it does for that program, whatever stray lines the sender adds.
fn content_ends(in_file: [u8]) -> List<Int> {
  var body_start = in_file.skip(0, ascii_set("\r\n"))
  for line in in_file[body_start..].split('\n') {
    body_start += line.size + 1
    if is_blank_line(line) { break }
  }

  unfolded = in_file.first_items(body_start).replace("\n ", " ").replace("\n\t", " ")
  unfolded.split('\n').filter_map(field => body_start.checked_add(try content_length(field)))
}

fn content_length(field: [u8]) -> Size? {
  (name, some(value)) = field.cut(':') else return none
  if not name.trim_end().equals_no_case_ascii("Content-Length") { return none }
  Size.of(try value.trim().to_int())
}

fn is_blank_line(line: [u8]) -> Bool { line.is_empty() or line == "\r" }
