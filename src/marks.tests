expect Mark.read("7.81") == Mark { hundredths: 781 }
expect Mark.read("0.95") == Mark { hundredths: 95 }
expect Mark.read("62.34") == Mark { hundredths: 6234 }
expect Mark.read("1:02.34") == Mark { hundredths: 6234, notation: :with_minutes }
expect Mark.read("1:52.34") == Mark { hundredths: 11_234, notation: :with_minutes }

test "a mark is written back as it was read" {
  written = each("7.81", "1:52.34", "10.00", "2.05", "62.34", "0:59.99", "85:00.07", "104.80")
  expect Mark.read(written)?.text() == written
}

test "anything else isn't a mark" {
  written = each(
    "",
    "DNF",
    "7",
    "7.8",
    "7.811",
    "7,81",
    ".81",
    "07.81",
    "-7.81",
    "+7.81",
    " 7.81",
    "10.21w",
    "0.00",
    "0:00.00",
    "1:60.00",
    "1:5.34",
    ":52.34",
    "01:52.34",
    "1.52.34",
    "1:02:03.45",
    "٧.٨١",
  )
  expect Mark.read(written) is none
}

test "a number that's too large is refused" {
  expect Mark.read("92233720368547758.07")?.hundredths == Int.max_value()
  written = each("92233720368547758.08", "9223372036854775807:00.00", "99999999999999999999.00")
  expect Mark.read(written) is none
}
