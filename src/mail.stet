// Opens one mail message, for its sender and its attached results files.
import extra/mime
import ./mailboxes { Stored }
import ./names { Address }

pub type Letter { pub readonly sender: Address, root: mime.Part }
pub data Attachment { name: Text, content: Content }
pub type Content = csv(Text) | unusable(reason: Text)

pub data Unreadable { reason: Text }

pub fn open(stored: Stored) -> Letter {
  (root, problems) = mime.parse(stored.message.bytes, mime.Limits {})

  // A damaged message may have lost a minus sign or a digit, or may hide who it's from.
  if problems.first() is some(problem) { fail Unreadable { reason: "it's damaged: {problem}" } }
  if is_cut_short(stored, root) { fail Unreadable { reason: "it's cut short" } }

  sender = sender_of(root.headers)
    else fail Unreadable { reason: "it isn't from exactly one address" }
  Letter { sender, root }
}

pub fn Letter.attachments(self) -> List<Attachment> {
  @root.attachments().map(part => read_attachment(part))
}

// A message with one part has no closing boundary, and a cut could turn its last +2.1 into +2. An
// encoding adds line breaks of its own, so one at the message's end needn't be the end of a row.
fn is_cut_short(stored: Stored, root: mime.Part) -> Bool {
  if root.is_multipart or stored.has_blank_line_after { return false }
  not stored.message.bytes.ends_with("\n") or not root.decoded_body_lossy().ends_with("\n")
}

pub fn subject_of(message: [u8]) -> Text? { mime.Headers.parse(message).get_text("subject") }

// Mail programs disagree about who sent a message that names two senders, so it has none here.
fn sender_of(headers: mime.Headers) -> Address? {
  [field] = headers.fields().filter(each => each.name.equals_no_case_ascii("from")) else return none

  // `get` converts from the character set that the sender names, in which a backslash or a bracket
  // can be half of a character. A mail server goes by the bytes, so they have to bear it out.
  sender = try address_in(try headers.get("from"))
  as_sent = field.unfolded_value()
  is_borne_out = if address_in(as_sent) is some(seen) {
    seen == sender
  } else {
    holds_only(as_sent, sender)
  }

  if is_borne_out { sender } else { none }
}

// A director's own name can make the bytes unreadable. Then the address has to begin or end them,
// where no quote or comment can be around it, and nothing else in them may look like a domain.
fn holds_only(field: [u8], address: Address) -> Bool {
  lower_case = field.lower_ascii()
  (before, some(after)) = lower_case.cut_bytes(address.text()) else return false
  if before.is_empty() or before == "<" { return not after.has('.') }
  before.ends_with("<") and after == ">" and not (before.cut('@').1 is some(rest) and rest.has('.'))
}

fn address_in(field: [u8]) -> Address? {
  if has_second_address(field) { return none }
  mailboxes = mime.parse_mailboxes_strict(field) catch _ { return none }
  [mailbox] = mailboxes else return none
  Address.read(mailbox.address)
}

// The library takes two addresses with no comma between them for one.
fn has_second_address(field: [u8]) -> Bool {
  bare = without_quotes_and_comments(field)
  bare.count(byte => byte == '<') > 1 or (bare.cut('>').1 is some(after) and after.has('@'))
}

// This removes nothing where the library may read them as text, as it does if one isn't closed or
// is in square brackets.
fn without_quotes_and_comments(field: [u8]) -> List<u8> {
  var bare = List<u8>(), is_quoted = false, is_escaped = false, open_comments = 0
  for byte in field {
    if is_escaped {
      is_escaped = false
    } else if byte == '\\' and (is_quoted or open_comments > 0) {
      is_escaped = true
    } else if byte == '"' and open_comments == 0 {
      is_quoted = not is_quoted
    } else if not is_quoted {
      match byte {
        '[' if open_comments == 0 => return copy field
        '(' => open_comments += 1
        ')' if open_comments > 0 => open_comments -= 1
        else => if open_comments == 0 { bare.push(byte) }
      }
    }
  }

  if is_quoted or open_comments > 0 { copy field } else { bare }
}

fn read_attachment(part: mime.Part) -> Attachment {
  name = part.headers.file_name() else "unnamed attachment"
  Attachment { name, content: content_of(part) }
}

fn content_of(part: mime.Part) -> Content {
  if part.headers.content_type().starts_with("message/") {
    return :unusable("it's a forwarded message, and a director has to send results directly")
  }

  if not is_results_file(part.headers) { return :unusable("it isn't a CSV file") }
  text = part.text_strict() catch e { return :unusable("it can't be decoded: {e}") }
  :csv(text)
}

// Many mail programs label a CSV file as a spreadsheet or as plain bytes, so its name will do.
pub fn is_results_file(headers: mime.Headers) -> Bool {
  headers.content_type() == "text/csv"
    or (headers.file_name() is some(name) and name.lower_ascii().ends_with(".csv"))
}
