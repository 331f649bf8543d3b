// Opens one mail message, for its sender and its attached results files.
import extra/mime
import ./mailboxes { Stored }
import ./names { Address }

pub data Letter { sender: Address, attachments: List<Attachment> }
pub data Attachment { name: Text, content: Content }
pub type Content = csv(Text) | unusable(reason: Text)

pub data Unreadable { reason: Text }

pub fn open(stored: Stored) -> Letter {
  (root, problems) = mime.parse(stored.message.bytes, mime.Limits {})

  // A damaged message may have lost a minus sign or a digit, or may hide who it's from.
  if problems.first() is some(problem) { fail Unreadable { reason: "it's damaged: {problem}" } }
  if is_cut_short(stored, root) { fail Unreadable { reason: "it's cut short" } }

  sender = sender_of(root.headers)
    else fail Unreadable { reason: "it isn't from exactly one address" }
  Letter { sender, attachments: root.attachments().map(part => read_attachment(part)) }
}

// A message with one part has no closing boundary, and a cut could turn its last +2.1 into +2. An
// encoding adds line breaks of its own, so one at the message's end needn't be the end of a row.
fn is_cut_short(stored: Stored, root: mime.Part) -> Bool {
  if root.is_multipart or stored.has_blank_line_after { return false }
  not stored.message.bytes.ends_with("\n") or not root.decoded_body_lossy().ends_with("\n")
}

pub fn subject_of(message: [u8]) -> Text? { mime.Headers.parse(message).get_text("subject") }

// Mail programs disagree about who sent a message that names two senders, so it has none here.
fn sender_of(headers: mime.Headers) -> Address? {
  [field] = headers.get_all("from") else return none
  if field.count(byte => byte == '<') > 1 { return none }
  mailboxes = mime.parse_mailboxes_strict(field) catch _ { return none }
  [mailbox] = mailboxes else return none
  Address.read(mailbox.address)
}

fn read_attachment(part: mime.Part) -> Attachment {
  name = part.headers.file_name() else "unnamed attachment"
  Attachment { name, content: content_of(part, name) }
}

fn content_of(part: mime.Part, name: Str) -> Content {
  content_type = part.headers.content_type()
  if content_type.starts_with("message/") {
    return :unusable("it's a forwarded message, and a director has to send results directly")
  }

  // Many mail programs label a CSV file as a spreadsheet or as plain bytes, so its name will do.
  if content_type != "text/csv" and not name.lower_ascii().ends_with(".csv") {
    return :unusable("it isn't a CSV file")
  }

  text = part.text_strict() catch e { return :unusable("it can't be decoded: {e}") }
  :csv(text)
}
