fn reread(text: Str) -> Text? { Sheet.read(text)?.text() }

test reread {
  "13x19"       => "13x19"
  "8.50x11"     => "8.5x11"
  "1x200"       => "1x200"
  "200.000x1.0" => "200x1"
  "019x3.999"   => "19x3.999"
}

test "a side that isn't a plain number from 1 to 200 is refused" {
  side = each(
    "",
    "0",
    "0.999",
    "200.001",
    "99999999999999999999",
    "8.5000",
    "8.5001",
    "13.",
    ".5",
    "1.2.3",
    "+13",
    "-13",
    "1e1",
    "1.5e1",
    "1_0",
    "8,5",
    " 13",
    "13 ",
    "13in",
    "nan",
    "inf",
    "١٣",
  )

  expect Sheet.read("{side}x19") is none
  expect Sheet.read("13x{side}") is none
}

test "a sheet has two sides, with an x between them" {
  expect Sheet.read(each("", "13", "13X19", "13×19", "13 19", "13xx19", "13x19x2")) is none
}

test "every sheet can be typed" (sheet: Sheet) { expect Sheet.read(sheet.text()) == sheet }
