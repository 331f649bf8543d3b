// Splits an mbox file into its messages, and notices where the file itself is damaged.
import system
import extra/mbox

// In a whole file, a blank line follows each message. Some mail programs leave out the last one.
pub data Stored { message: mbox.Message, has_blank_line_after: Bool }

// `unread` is the file's own bytes after the last message, which the library doesn't hand over.
pub type Reader { inner: mbox.Reader, unread: List<u8> = [] }

pub fn Reader.new() -> Reader {
  var inner = mbox.Reader.new()
  inner.max_message_bytes = system.no_limit

  // Any sender can write a Content-Length, and a false one could hide the next message in theirs.
  inner.trusts_content_length = false
  Reader { inner }
}

// Returns the next message of the file, which `next_chunk` supplies a piece at a time.
pub fn Reader.next<E>(edit self, next_chunk: fn() -> List<u8>? fails E) -> Stored? {
  start = @inner.offset()
  message = try @inner.next(() => {
    chunk = try next_chunk()
    @unread.extend(chunk)
    chunk
  })

  size = @inner.offset() - start
  has_blank_line_after = @unread[..size].ends_with("\n\n") or @unread[..size].ends_with("\n\r\n")
  @unread.remove_range(0, size)
  Stored { message, has_blank_line_after }
}
