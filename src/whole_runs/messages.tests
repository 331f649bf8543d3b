// Which messages in a mailbox count, and whose they're taken to be.
import server/scenarios { CommandResult, run_command, write_file }
import ../helpers { csv_headings, mailbox_of, one_part_message, run_together_at }
import ../intake { folder_data }
import ../main { failure, mail_from, nobody, with_season }

const di_moss = "Open,2027-05-01,102,Di Moss,W,100m,11.10,+1.0\n"

fn al_reyes_from_kim() -> Text {
  mail_from("kim@example.org", "Cup,2027-06-12,201,Al Reyes,M,800m,1:52.00,\n")
}

const only_al_reyes = """
  Category  Event     Mark  Wind  Athlete   ID   Meet  Date
  M         800m   1:52.00        Al Reyes  201  Cup   2027-06-12

  """

test "a message that's added without its separator line isn't lost, or taken for another's"
    with scenarios {
  bo_li = "Open,2027-05-01,101,Bo Li,W,100m,11.72,+1.0\n"
  (ann, kim, pat) = ("ann@example.org", "kim@example.org", "pat@home.example")
  (mailbox, place) = each(
    (
      al_reyes_from_kim() + mail_from(ann, bo_li) + one_part_message(kim, csv_headings + di_moss),
      "2 (Results)",
    ),
    (
      mailbox_of([one_part_message(ann, csv_headings + bo_li)])
        + one_part_message(pat, csv_headings + di_moss)
        + "\n"
        + al_reyes_from_kim(),
      "1",
    ),
  )
  with_season(() => {
    write_file("in", mailbox)
    expect run_command("update s in") == CommandResult {
      stdout: only_al_reyes,
      stderr: """
        set aside: {run_together_at(place)}
        read 2 messages: 1 result counted (1 new), 1 set aside

        """,
    }
  })
}

test "a director's message in a stranger's text doesn't count" with scenarios {
  forged = one_part_message("ann@example.org", csv_headings + di_moss)
  text = "From ann@example.org Sat May  1 18:00:00 2027\n{forged}"
  from_pat = """
    From pat@home.example Sun Jun 13 09:00:00 2027
    From: pat@home.example
    Content-Length: {text.size}

    {text}

    """
  with_season(() => {
    write_file("in", from_pat + al_reyes_from_kim())
    expect run_command("update s in") == CommandResult {
      stdout: only_al_reyes,
      stderr: """
        set aside: {run_together_at("1")}
        read 2 messages: 1 result counted (1 new), 1 set aside

        """,
    }
  })
}

test "a character set can't turn a stranger's address into a director's" with scenarios {
  (charset, x) = each(("shift_jis", [u8(0x83)]), ("big5", [u8(0xb3)]))
  from = concat([`"`, x, `\" <ann@example.org> (" <pat@home.example> (`, x, `\))`])
  rest = "\nContent-Type: text/csv; charset={charset}\n\n{csv_headings}{di_moss}\n"
  with_season(() => {
    write_file("in", concat(["From pat@home.example Sun Jun 13 09:00:00 2027\nFrom: ", from, rest]))
    expect run_command("update s in") == CommandResult {
      stdout: nobody,
      stderr: """
        set aside: in, message 1: it isn't from exactly one address
        read 1 message: 0 results counted (0 new), 1 set aside

        """,
    }
  })
}

test "a reply with a true Content-Length counts, among messages that are set aside" with scenarios {
  (ann, pat) = ("ann@example.org", "pat@home.example")
  results = csv_headings + di_moss
  in_parts = "Content-Type: multipart/mixed; boundary=p\n\n"
  forwarded = "--p\nContent-Type: message/rfc822\n\n{one_part_message(pat, results)}--p--\n"
  reply = """
    --p

    Here they are.

    -----Original Message-----
    From: stats@federation.example
    Subject: Results?

    Please send them.
    --p
    Content-Type: application/pdf; name="finish.pdf"

    %PDF
    --p
    Content-Type: text/csv; name="r.csv"

    {csv_headings}Cup,2027-06-12,201,Al Reyes,M,800m,1:52.00,
    --p--

    """
  mailbox = mailbox_of([
    folder_data,
    one_part_message(ann, results, "X-Status: D\n"),
    "From: {ann}\n{in_parts}{forwarded}",
    one_part_message("{ann}, {pat}", results),
    "From: kim@example.org\nSubject: RE: Results?\nContent-Length: {reply.size}\n{in_parts}{reply}",
    one_part_message(ann, "{csv_headings}Open,2027-05-01,202,Ed Novak,M,LJ,7.95,+2"),
  ])
  with_season(() => {
    write_file("in", mailbox.trim_suffix("\n"))
    expect run_command("update s in") == CommandResult {
      stdout: only_al_reyes,
      stderr: """
        set aside: in, message 1: it's marked as deleted
        set aside: in, message 2, unnamed attachment: it's a forwarded message, and a director has to send results directly
        set aside: in, message 3: it isn't from exactly one address
        set aside: in, message 4 (RE: Results?), finish.pdf: it isn't a CSV file
        set aside: in, message 5: it's cut short
        read 5 messages: 1 result counted (1 new), 5 set aside

        """,
    }
  })
}

test "a single saved message isn't a mailbox, and stops the whole update" with scenarios {
  with_season(() => {
    write_file("kim.eml", one_part_message("kim@example.org", csv_headings + di_moss))
    expect run_command("update s may kim.eml") == failure(
      "kim.eml: the file isn't an mbox, because it doesn't begin with a From line that ends in LF or CR LF"
    )
    expect run_command("bests s") == CommandResult { stdout: "No marks count yet.\n" }
  })
}
