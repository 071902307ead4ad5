test nearest {
  0       => 0
  0.12344 => 1234
  0.12346 => 1235
  1       => 10_000
}

fn hundredths_in(text: Str) -> Int? { Percent.read(text).map(percent => Int(percent)) }

test hundredths_in {
  "0"      => 0
  "0.01"   => 1
  "6"      => 600
  "7.25"   => 725
  "07.5"   => 750
  "100.00" => 10_000
}

test "a percentage is typed as a plain number with at most two decimals" {
  text = each("", "5.125", "5.120", "5.", ".5", "+5", "-0", "1e1", "5%", "5,5", " 5", "nan")
  expect Percent.read(text) is none
}

test "every coverage is shown as its percentage, with no spare zeros" {
  for share in 0..=solid { expect Percent(share).text() == "{F64(share) / 100.0}" }
}
