// Splits an mbox file at its separator lines, such as "From ann@example.org Sat May  1 18:00:00
// 2027". Whether there's just one message between two of them is a question for `run_together`.
import system
import extra/mbox

pub data Stored {
  message: mbox.Message,
  // In a whole file, a blank line follows each message. Some mail programs leave out the last one.
  has_blank_line_after: Bool,
}

// The file's own bytes from one separator line up to the next, and the offset where they start.
pub data Piece { in_file: [u8], start: Size }

pub type Reader {
  inner: mbox.Reader,
  // The file's own bytes from the last piece on, which the library doesn't hand over.
  buffered: List<u8> = [],
  last_piece_size: Size = 0,
}

pub fn Reader.new() -> Reader {
  var inner = mbox.Reader.new()
  inner.max_message_bytes = system.no_limit

  // Any sender can write a Content-Length, and a false one could hide the next message in theirs.
  // The library wouldn't say when it had taken one in.
  inner.trusts_content_length = false
  Reader { inner }
}

// Returns the next message of the file, which `next_chunk` supplies a chunk at a time.
pub fn Reader.next<E>(edit self, next_chunk: fn() -> List<u8>? fails E) -> Stored? {
  @buffered.remove_range(0, replace(edit @last_piece_size, 0))
  start = @offset()
  message = try @inner.next(() => {
    chunk = try next_chunk()
    @buffered.extend(chunk)
    chunk
  })

  @last_piece_size = @offset() - start
  in_file = @last_piece().in_file
  Stored { message, has_blank_line_after: in_file.ends_with("\n\n") or in_file.ends_with("\n\r\n") }
}

// Returns the piece that holds the message which `next` has just returned.
pub fn Reader.last_piece(self) -> Piece {
  Piece { in_file: @buffered[..@last_piece_size], start: @offset() - @last_piece_size }
}

// Returns where the next piece starts.
pub fn Reader.offset(self) -> Size { @inner.offset() }
