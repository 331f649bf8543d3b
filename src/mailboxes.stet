// Splits an mbox file into its messages, and notices where the file itself is damaged.
import system
import extra/mbox
import ./mail

pub data Stored {
  message: mbox.Message,
  // In a whole file, a blank line follows each message. Some mail programs leave out the last one.
  has_blank_line_after: Bool,
  // It holds what seems to be another message, and nobody can tell whose parts are whose.
  runs_into_another: Bool = false,
}

// What's between two separator lines. It has the offsets in the file where it starts, and where
// its Content-Length fields say that it ends.
data Piece { stored: Stored, start: Size, stated_ends: List<Int> }

pub type Reader {
  inner: mbox.Reader,
  // The file's own bytes after the last piece, which the library doesn't hand over.
  unread: List<u8> = [],
  // The pieces that were read to see where a Content-Length ends, and haven't been returned.
  ahead: Deque<Piece> = Deque(),
  // The stated ends that haven't been reached yet, and those at which a message did end.
  awaited: Heap<Int> = Heap(),
  confirmed: Set<Int> = Set(),
}

pub fn Reader.new() -> Reader {
  var inner = mbox.Reader.new()
  inner.max_message_bytes = system.no_limit

  // Any sender can write a Content-Length, and a false one could hide the next message in theirs.
  // The library wouldn't say when it had taken one in, so `next` follows the lengths itself.
  inner.trusts_content_length = false
  Reader { inner }
}

// Returns the next message of the file, which `next_chunk` supplies a chunk at a time. If its
// Content-Length ends just where a later message does, all down to there are taken for one.
pub fn Reader.next<E>(edit self, next_chunk: fn() -> List<u8>? fails E) -> Stored? {
  if @ahead.is_empty() { _ = @read_piece(() => next_chunk()) }
  var first = try @ahead.pop_front()
  var end = @confirmed_end(first, () => next_chunk())

  // A false length that takes in the start of a message mustn't cancel that message's true one.
  while @ahead.first() is some(following) and following.start < end {
    inside = @ahead.remove(0)
    end = max(end, @confirmed_end(inside, () => next_chunk()))
    first.stored.runs_into_another = true
  }

  first.stored
}

// Returns the furthest of a piece's stated ends at which a message does end, or else its start.
fn Reader.confirmed_end<E>(edit self, piece: Piece, next_chunk: fn() -> List<u8>? fails E) -> Int {
  furthest = piece.stated_ends.max() else return piece.start
  while @inner.offset() < furthest and @read_piece(() => next_chunk()) {}
  piece.stated_ends.filter(end => @confirmed.has(end)).max() else piece.start
}

// Adds a piece to `ahead`, and returns false if the file has no more.
fn Reader.read_piece<E>(edit self, next_chunk: fn() -> List<u8>? fails E) -> Bool {
  start = @inner.offset()
  message = @inner.next(() => {
    chunk = try next_chunk()
    @unread.extend(chunk)
    chunk
  }) else return false

  size = @inner.offset() - start
  in_file = @unread[..size]
  runs_into_another = has_message_in_body(in_file) or mail.has_second_header(message.bytes)
  stored = Stored {
    message,
    has_blank_line_after: in_file.ends_with("\n\n") or in_file.ends_with("\n\r\n"),
    runs_into_another,
  }

  stated_ends = content_ends(in_file).filter_map(end => end.checked_add(start))
  for end in stated_ends { @awaited.push(end, (a, b) => a < b) }
  while @awaited.peek() is some(end) and end <= start + size {
    if may_end_at(in_file, end - start, runs_into_another) { _ = @confirmed.add(end) }
    _ = @awaited.pop((a, b) => a < b)
  }

  @ahead.push_back(Piece { stored, start, stated_ends })
  @unread.remove_range(0, size)
  true
}

// The last line break before a separator may be the mailbox's, and not the message's. Where two
// messages have run together, the first may end after any line.
fn may_end_at(in_file: [u8], at: Size, runs_into_another: Bool) -> Bool {
  rest = in_file[at..]
  rest.is_empty()
    or rest == "\n"
    or rest == "\r\n"
    or (runs_into_another and in_file[..at].ends_with("\n"))
}

// Every Content-Length counts, since the sender's own may be there beside the mail program's. The
// header ends at a blank line, as it does for that program, whatever stray lines the sender adds.
fn content_ends(in_file: [u8]) -> List<Int> {
  var body_start = in_file.skip(0, ascii_set("\r\n"))
  for line in in_file[body_start..].split('\n') {
    body_start += line.size + 1
    if is_blank_line(line) { break }
  }

  unfolded = in_file.first_items(body_start).replace("\n ", " ").replace("\n\t", " ")
  unfolded.split('\n').filter_map(field => body_start.checked_add(try content_length(field)))
}

fn content_length(field: [u8]) -> Size? {
  (name, some(value)) = field.cut(':') else return none
  if not name.trim_end().equals_no_case_ascii("Content-Length") { return none }
  Size.of(try value.trim().to_int())
}

fn is_blank_line(line: [u8]) -> Bool { line.is_empty() or line == "\r" }

// Looks for a From line that the library passed over, with a header below it that names a sender.
fn has_message_in_body(in_file: [u8]) -> Bool {
  var is_in_body = false, is_after_from_line = false
  for line in in_file.split('\n') {
    if is_blank_line(line) {
      is_in_body = true
      is_after_from_line = false
    } else if is_after_from_line {
      if line.first_items(5).equals_no_case_ascii("From:") { return true }
    } else if is_in_body {
      is_after_from_line = holds_from_line(line)
    }
  }

  false
}

// The library passes over a From line of an odd form, such as "From root", and one that begins in
// the middle of a line, as it does after an interrupted delivery.
fn holds_from_line(line: [u8]) -> Bool {
  if line.starts_with("From ") { return true }

  // ">From " is how a mailbox quotes such a line in a message's own text.
  rest = line[line.skip(0, ">")..].strip_prefix("From ") else line
  at = rest.find_bytes("From ") else return false

  // In the middle of a line, it only counts if the library would have split the file there.
  mbox.parse(concat(["From -\n\n", rest[at..], "\n"])).size == 2
}
