fn hundredths_in(text: Str) -> Int? { Percent.read(text)?.hundredths }

test hundredths_in {
  "0"      => 0
  "35"     => 3500
  "35%"    => 3500
  "2.5"    => 250
  "99.99%" => 9999
  "100"    => 10_000
  "100.01" => none
  "-1"     => none
  "0.001"  => none
  "35%%"   => none
  "%"      => none
  ""       => none
}

expect "{Percent { hundredths: 10_000 }} {Percent { hundredths: 250 }}" == "100% 2.5%"

test "a percentage reads back as it's printed" (percent: Percent) {
  expect Percent.read("{percent}") == percent
}
