fn parts_of(text: Str) -> (Text, Text, Bool)? {
  span = try Span.read(text)
  ("{span.low}", "{span.high}", span.is_range)
}

test parts_of {
  "4"                      => ("4", "4", false)
  "+04"                    => ("4", "4", false)
  "-4"                     => ("-4", "-4", false)
  "4-10"                   => ("4", "10", true)
  "3-3"                    => ("3", "3", true)
  "3-2"                    => ("3", "2", true)
  "-1-5"                   => ("-1", "5", true)
  "1-18446744073709551617" => ("1", "18446744073709551617", true)
  "4-"                     => none
  "-"                      => none
  "3--5"                   => none
  "1-2-3"                  => none
  "1 - 2"                  => none
  "1.5-2"                  => none
  "4–10"                   => none
  ""                       => none
}
