// Which messages in a mailbox count, and whose they're taken to be.
import server/scenarios { CommandResult, run_command, write_file }
import ../helpers { csv_headings, mailbox_of, one_part_message, run_together_at }
import ../main { mail_from, nobody, with_season }

const di_moss = "Open,2027-05-01,102,Di Moss,W,100m,11.10,+1.0\n"

fn al_reyes_from_kim() -> Text {
  mail_from("kim@example.org", "Cup,2027-06-12,201,Al Reyes,M,800m,1:52.00,\n")
}

const only_al_reyes = """
  Category  Event     Mark  Wind  Athlete   ID   Meet  Date
  M         800m   1:52.00        Al Reyes  201  Cup   2027-06-12

  """

test "a message that's added without its separator line isn't lost, or taken for another's"
    with scenarios {
  bo_li = "Open,2027-05-01,101,Bo Li,W,100m,11.72,+1.0\n"
  (ann, kim, pat) = ("ann@example.org", "kim@example.org", "pat@home.example")
  (mailbox, place) = each(
    (
      al_reyes_from_kim() + mail_from(ann, bo_li) + one_part_message(kim, csv_headings + di_moss),
      "2 (Results)",
    ),
    (
      mailbox_of([one_part_message(ann, csv_headings + bo_li)])
        + one_part_message(pat, csv_headings + di_moss)
        + "\n"
        + al_reyes_from_kim(),
      "1",
    ),
  )
  with_season(() => {
    write_file("in", mailbox)
    expect run_command("update s in") == CommandResult {
      stdout: only_al_reyes,
      stderr: """
        set aside: {run_together_at(place)}
        read 2 messages: 1 result counted (1 new), 1 set aside

        """,
    }
  })
}

test "a director's message in a stranger's text doesn't count" with scenarios {
  forged = one_part_message("ann@example.org", csv_headings + di_moss)
  text = "From ann@example.org Sat May  1 18:00:00 2027\n{forged}"
  from_pat = """
    From pat@home.example Sun Jun 13 09:00:00 2027
    From: pat@home.example
    Content-Length: {text.size}

    {text}

    """
  with_season(() => {
    write_file("in", from_pat + al_reyes_from_kim())
    expect run_command("update s in") == CommandResult {
      stdout: only_al_reyes,
      stderr: """
        set aside: {run_together_at("1")}
        read 2 messages: 1 result counted (1 new), 1 set aside

        """,
    }
  })
}

test "a character set can't turn a stranger's address into a director's" with scenarios {
  (charset, x) = each(("shift_jis", [u8(0x83)]), ("big5", [u8(0xb3)]))
  from = concat([`"`, x, `\" <ann@example.org> (" <pat@home.example> (`, x, `\))`])
  rest = "\nContent-Type: text/csv; charset={charset}\n\n{csv_headings}{di_moss}\n"
  with_season(() => {
    write_file("in", concat(["From pat@home.example Sun Jun 13 09:00:00 2027\nFrom: ", from, rest]))
    expect run_command("update s in") == CommandResult {
      stdout: nobody,
      stderr: """
        set aside: in, message 1: it isn't from exactly one address
        read 1 message: 0 results counted (0 new), 1 set aside

        """,
    }
  })
}
