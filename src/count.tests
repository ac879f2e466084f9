fn size_in(text: Str) -> Size? { Count.read(text)?.up_to(200) }

test size_in {
  "0"                    => 0
  "-0"                   => 0
  "+7"                   => 7
  "200"                  => 200
  "201"                  => none
  "-1"                   => none
  "18446744073709551617" => none
  "1.0"                  => none
  ""                     => none
}

// It's the value that counts, and not the number of digits.
expect size_in("{"0".repeat(6000)}7") == 7
