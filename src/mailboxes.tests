import codec
import ./helpers { csv_headings, encoded_part, good_row, mailbox_of, one_part_message }
import ./intake { intake_of, intake_of_chunks }

test "each message comes with the file's own bytes, however the file arrives" {
  pieces = [
    "From ann@example.org Sat May  1 18:00:00 2027\nSubject: a\n\n>From Ann\n\n",
    "From -\r\nSubject: b\r\n\r\nText\r\n\r\n",
    "From -\nSubject: c\n\nFrom root\n",
  ]
  file = pieces.join("")
  var unread = file.bytes.chunks(each(1, 7, 400)).map(chunk => copy chunk).reversed()
  var reader = Reader.new()
  for at, piece in pieces {
    stored = reader.next(() => unread.pop()) else panic("the file has another message")
    expect reader.last_piece() == Piece { in_file: piece, start: pieces[..at].join("").size }
    expect stored.has_blank_line_after == (at < 2)
  }

  expect reader.next(() => unread.pop()) is none and reader.offset() == file.size
}

test "a file is split at each separator line, whatever a Content-Length says" {
  second = mailbox_of(["Subject: b\n"])
  var unread: List<u8>? = concat([mailbox_of(["Content-Length: {second.size - 1}\n"]), second])
  var reader = Reader.new()
  _ = reader.next(() => unread.take())
  expect reader.next(() => unread.take()) is some(stored) and stored.message.bytes == "Subject: b\n"
}

// The rest are about a mailbox that's cut short. They go through `intake`, to see what counts.

test "a wind-aided mark doesn't count, wherever the mailbox is cut" {
  results = "{csv_headings}Open,2027-05-01,1,Bo,W,100m,11.50,+2.1\n"
  mailbox = mailbox_of([one_part_message("ann@example.org", results)])
  for end in mailbox.size - results.size..=mailbox.size {
    intake = intake_of(mailbox[..end])
    expect intake.eligible == [] and intake.set_aside.size == 1
  }
}

test "wherever the mailbox is cut, only what the director sent can count" {
  athlete = each("Cy", "Cyd", "Cyra")
  rows =
    "{good_row}Open,2027-05-01,2,{athlete},W,100m,11.40,+2.1\nOpen,2027-05-01,3,Di,W,LJ,6.30,-1.5"
  part =
    encoded_part(each("7bit", "base64", "quoted-printable"), csv_headings + rows + each("", "\n"))
  message = each(part, "Content-Type: multipart/mixed; boundary=cut\n\n--cut\n{part}--cut--\n")
  mailbox = mailbox_of(["From: ann@example.org\n{message}"]).replace("\n", each("\n", "\r\n"))

  sent = intake_of(mailbox).eligible
  expect sent.map(meet_result => meet_result.wind_text()) == ["+2.0", "-1.5"]
  for end in mailbox_of([""]).size..mailbox.size {
    expect intake_of(mailbox.bytes[..end]).eligible.all(meet_result => sent.has(meet_result))
  }
}

test "an encoded file that's cut at the end of a line doesn't turn +2.1 into +2" {
  start = "{csv_headings}Open,2027-05-01,1,Bo,W,100m,11.50,+2"
  (encoding, line) = each(("base64", codec.base64(start)), ("quoted-printable", "{start}="))
  message = one_part_message("ann@example.org", line, "Content-Transfer-Encoding: {encoding}\n")
  intake = intake_of(mailbox_of([message]))
  expect intake.eligible == [] and intake.set_aside == ["in, message 1: it's cut short"]
}

test "the end of each message is found, however the file arrives in pieces" {
  message = "From: ann@example.org\n" + encoded_part("base64", csv_headings + good_row.trim())
  mailbox = mailbox_of([message, message, message]).trim_suffix("\n")
  intake = intake_of_chunks(mailbox, each(1, 7, 400))
  expect intake.eligible.size == 2 and intake.set_aside == ["in, message 3: it's cut short"]
}
