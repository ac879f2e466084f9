fn size_in(text: Str) -> Size? { Count.read(text)?.up_to(200) }

test size_in {
  "0"                    => 0
  "-0"                   => 0
  "+7"                   => 7
  "200"                  => 200
  "201"                  => none
  "-1"                   => none
  "18446744073709551617" => none
  "1.0"                  => none
  ""                     => none
}

// It's the value that counts, and not the number of digits.
expect size_in("{"0".repeat(6000)}7") == 7

fn int_in(text: Str) -> Int? {
  typed = try Count.read(text)
  if typed.fits_int() { typed.int() } else { none }
}

test int_in {
  "7"                    => 7
  "9223372036854775807"  => Int.max_value()
  "9223372036854775808"  => none
  "-9223372036854775809" => none
}
