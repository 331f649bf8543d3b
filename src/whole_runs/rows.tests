// Which rows of a director's file count: how they may be written, disqualifications, stray quotes
// and second tables.
import codec
import server/scenarios { CommandResult, run_command, write_file }
import ../helpers { csv_headings, mailbox_of }
import ../main { listing_of, nobody, only_bo_li, printed_qualifiers, update_from_ann, with_season }

test "a spreadsheet's own export is read, with each way of writing an event, a mark and a wind"
    with scenarios {
  results = """
    \u{feff}Meet;Date;Athlete ID;Athlete;Category;Event;Mark;Wind
    Open;2027-05-01;101;Bo Li;W;100 m;11.80;2
    Open;2027-05-01;102;Di Moss;W;100m;11.50;NWI
    Open;2027-05-01;103;Fay Orr;W;100m;11.60;+2.04
    Open;2027-05-01;202;Ed Novak;M;Long Jump;7.40;-3.1
    Open;2027-05-01;203;Cy Dunn;M;800m;1:52.00;
    Open;2027-05-01;201;Al Reyes;M;800;112.00;+5.0
    Open;2027-05-01;204;Gus Hale;M;Mile;4:10.00;
    Open;2027-05-01;205;Ian Bell;M;LJ;7.8;+1.0

    """
  message = """
    From: "Lee, Ann" <ANN@example.org>
    Subject: Results
    MIME-Version: 1.0
    Content-Type: multipart/mixed; boundary=p

    --p

    Here they are.
    --p
    Content-Type: application/vnd.ms-excel
    Content-Transfer-Encoding: base64
    Content-Disposition: attachment; filename="OPEN.CSV"

    {codec.base64(results.replace("\n", "\r\n"))}
    --p--

    """
  with_season(() => {
    write_file("in", mailbox_of([message]))
    expect listing_of("update s in", "5 results counted (5 new), 3 set aside") == """
      Category  Event         Mark  Wind  Athlete   ID   Meet  Date
      M         800m        112.00        Al Reyes  201  Open  2027-05-01
      M         800m       1:52.00        Cy Dunn   203  Open  2027-05-01
      M         long jump     7.40  -3.1  Ed Novak  202  Open  2027-05-01
      W         100m         11.80  +2.0  Bo Li     101  Open  2027-05-01

      """

    expect listing_of("bests s", "M mile has marks, but no standard") == """
      Category  Event         Mark  Wind  Athlete   ID   Meet  Date        Qualified
      M         800m        112.00        Al Reyes  201  Open  2027-05-01  yes
      M         800m       1:52.00        Cy Dunn   203  Open  2027-05-01  yes
      M         mile       4:10.00        Gus Hale  204  Open  2027-05-01  no standard
      M         long jump     7.40  -3.1  Ed Novak  202  Open  2027-05-01  yes
      W         100m         11.80  +2.0  Bo Li     101  Open  2027-05-01  yes

      """
  })
}

const only_cy_dunn = """
  Category  Event     Mark  Wind  Athlete  ID   Meet  Date
  M         800m   1:52.00        Cy Dunn  203  Open  2027-05-01

  """

test "a disqualified athlete doesn't qualify, and keeps the mark from another row" with scenarios {
  results = """
    meet,date,athlete_id,athlete,category,event,mark,wind,status
    Open,2027-05-01,201,Al Reyes,M,800m,1:50.00,,DQ
    Open,2027-05-01,201,Al Reyes,M,800m,1:54.00,,Q
    Open,2027-05-01,203,Cy Dunn,M,800m,1:52.00,,
    """
  with_season(() => {
    expect update_from_ann(results) == CommandResult {
      stdout: only_cy_dunn,
      stderr: """
        set aside: in, message 1 (Results), r.csv, line 2: status "DQ" stops the mark from counting
        read 1 message: 2 results counted (2 new), 1 set aside

        """,
    }

    expect run_command("bests s").stdout == """
      Category  Event     Mark  Wind  Athlete   ID   Meet  Date        Qualified
      M         800m   1:52.00        Cy Dunn   203  Open  2027-05-01  yes
      M         800m   1:54.00        Al Reyes  201  Open  2027-05-01  no, needs 1:53.00

      """
  })
}

test "either of two place columns can stop a mark, and a club's name can't" with scenarios {
  results = """
    Place,meet,date,athlete_id,athlete,category,event,mark,wind,Place,club
    1,Open,2027-05-01,101,Bo Li,W,100m,11.72,+1.0,PB,DQ Harriers
     dsq ,Open,2027-05-01,102,Di Moss,W,100m,11.60,+1.0,,City
    2,Open,2027-05-01,103,Fay Orr,W,100m,11.75,+1.0,DQ TR17.3,City
    DNF,Open,2027-05-01,201,Al Reyes,M,800m,1:10.00,,,City
    DNS,Open,2027-05-01,203,Cy Dunn,M,800m,1:51.00,,,City
    DQ,Open,2027-05-01,101,Bo Li,W,100m,11.72,+1.0,,DQ Harriers
    """
  with_season(() => {
    expect update_from_ann(results) == CommandResult {
      stdout: """
        Category  Event   Mark  Wind  Athlete  ID   Meet  Date
        W         100m   11.72  +1.0  Bo Li    101  Open  2027-05-01

        """,
      stderr: """
        set aside: in, message 1 (Results), r.csv, line 3: place "dsq" stops the mark from counting
        set aside: in, message 1 (Results), r.csv, line 4: place "DQ TR17.3" stops the mark from counting
        set aside: in, message 1 (Results), r.csv, line 5: place "DNF" stops the mark from counting
        set aside: in, message 1 (Results), r.csv, line 6: place "DNS" stops the mark from counting
        set aside: in, message 1 (Results), r.csv, line 7: place "DQ" stops the mark from counting
        read 1 message: 1 result counted (1 new), 5 set aside
        warning: Bo Li (id 101), 100m 11.72 at Open on 2027-05-01 still counts, though a row in this mail disallows it

        """,
    }
  })
}

test "a disqualification doesn't take back a saved mark" with scenarios {
  results = "{csv_headings.trim()},status\nOpen,2027-05-01,203,Cy Dunn,M,800m,1:52.00,,"
  with_season(() => {
    expect update_from_ann(results).stdout == only_cy_dunn
    later = update_from_ann("{results}DQ")
    expect later.stdout == only_cy_dunn
    expect later.stderr.lines()[1..] == [
      "read 1 message: 0 results counted (0 new), 1 set aside",
      "warning: Cy Dunn (id 203), 800m 1:52.00 at Open on 2027-05-01 still counts, though a row in this mail disallows it",
    ]
  })
}

test "stray quotes in two short rows qualify nobody" with scenarios {
  results = """
    athlete_id,athlete,mark,category,event,meet,date
    201,"Al Reyes,1:59.00
    Bo Li",1:50.00,M,800m,Open,2027-05-01
    """
  with_season(() => {
    expect update_from_ann(results) == CommandResult {
      stdout: nobody,
      stderr: """
        set aside: in, message 1 (Results), r.csv, line 2: a quote runs on into the rows below, which are left out too, down to line 3
        read 1 message: 0 results counted (0 new), 1 set aside

        """,
    }
  })
}

test "a note with line breaks costs its row, and no other" with scenarios {
  results = """
    meet,date,athlete_id,athlete,category,event,mark,wind,note
    Open,2027-05-01,201,Al Reyes,M,800m,1:50.00,,"PB
    club record
    ratified"
    Open,2027-05-01,203,Cy Dunn,M,800m,1:52.00,,"PB, club record"
    """
  with_season(() => {
    expect update_from_ann(results) == CommandResult {
      stdout: only_cy_dunn,
      stderr: """
        set aside: in, message 1 (Results), r.csv, line 2: a quote runs on into the rows below, which are left out too, down to line 4
        read 1 message: 1 result counted (1 new), 1 set aside

        """,
    }
  })
}

test "a place in a second table isn't taken for a wind reading" with scenarios {
  results = """
    meet,date,athlete_id,athlete,category,event,mark,wind,place
    Open,2027-05-01,101,Bo Li,W,100m,11.72,+1.0,1
    Meet,Date,Athlete ID,Athlete,Category,Event,Mark,Place,Wind
    Open,2027-05-01,102,Di Moss,W,100m,11.50,1,+3.4
    Open,2027-05-01,202,Ed Novak,M,LJ,7.95,2,+2.1
    """
  with_season(() => {
    expect update_from_ann(results) == CommandResult {
      stdout: only_bo_li,
      stderr: """
        set aside: in, message 1 (Results), r.csv, line 3: these headings differ from the first ones, so no row below them counts
        set aside: in, message 1 (Results), r.csv, line 4: the row is below the different headings on line 3
        set aside: in, message 1 (Results), r.csv, line 5: the row is below the different headings on line 3
        read 1 message: 1 result counted (1 new), 3 set aside

        """,
    }
  })
}

test "the same headings again cost no row, and a status isn't taken for a lane" with scenarios {
  results = """
    meet,date,athlete_id,athlete,category,event,mark,wind,lane
    Open,2027-05-01,101,Bo Li,W,100m,11.72,+1.0,4

    \u{feff}Meet,Date,Athlete ID,Athlete,Category,Event,Mark,Wind,Lane
    Open,2027-05-01,102,Di Moss,W,100m,11.10,+1.0,5
    meet,date,athlete_id,athlete,category,event,mark,wind,status
    Open,2027-05-01,203,Cy Dunn,M,800m,1:50.00,,DQ
    """
  with_season(() => {
    outcome = update_from_ann(results)
    expect printed_qualifiers(outcome.stdout) == ["100m 11.10 Di Moss", "100m 11.72 Bo Li"]
    expect outcome.stderr.ends_with("2 results counted (2 new), 3 set aside\n")
  })
}
