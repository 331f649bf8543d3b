// Splits an mbox file into its messages, and notices where the file itself is damaged.
import system
import extra/mbox

pub data Stored {
  message: mbox.Message,
  // In a whole file, a blank line follows each message. Some mail programs leave out the last one.
  has_blank_line_after: Bool,
  // The next message wasn't split off, and its parts could pass for this one's.
  runs_into_another: Bool = false,
}

// `unread` is the file's own bytes after the last message, which the library doesn't hand over.
pub type Reader { inner: mbox.Reader, unread: List<u8> = [] }

pub fn Reader.new() -> Reader {
  var inner = mbox.Reader.new()
  inner.max_message_bytes = system.no_limit

  // Any sender can write a Content-Length, and a false one could hide the next message in theirs.
  inner.trusts_content_length = false
  Reader { inner }
}

// Returns the next message of the file, which `next_chunk` supplies a piece at a time.
pub fn Reader.next<E>(edit self, next_chunk: fn() -> List<u8>? fails E) -> Stored? {
  start = @inner.offset()
  message = try @inner.next(() => {
    chunk = try next_chunk()
    @unread.extend(chunk)
    chunk
  })

  size = @inner.offset() - start
  in_file = @unread[..size]
  stored = Stored {
    message,
    has_blank_line_after: in_file.ends_with("\n\n") or in_file.ends_with("\n\r\n"),
    runs_into_another: has_message_in_body(in_file),
  }

  @unread.remove_range(0, size)
  stored
}

// Looks for a From line that the library passed over, with a header below it that names a sender.
fn has_message_in_body(in_file: [u8]) -> Bool {
  var is_in_body = false, is_after_from_line = false
  for line in in_file.split('\n') {
    if line.is_empty() or line == "\r" {
      is_in_body = true
      is_after_from_line = false
    } else if is_after_from_line {
      if line.first_items(5).equals_no_case_ascii("From:") { return true }
    } else if is_in_body {
      is_after_from_line = holds_from_line(line)
    }
  }

  false
}

// The library passes over a From line of an odd form, such as "From root", and one that begins in
// the middle of a line, as it does after an interrupted delivery.
fn holds_from_line(line: [u8]) -> Bool {
  if line.starts_with("From ") { return true }

  // ">From " is how a mailbox quotes such a line in a message's own text.
  rest = line[line.skip(0, ">")..].strip_prefix("From ") else line
  at = rest.find_bytes("From ") else return false

  // In the middle of a line, it only counts if the library would have split the file there.
  mbox.parse(concat(["From -\n\n", rest[at..], "\n"])).size == 2
}
