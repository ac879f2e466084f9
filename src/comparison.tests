import ./nats { nat }

fn tenths(count: Int) -> Fraction { Fraction { numerator: nat(count), denominator: nat(10) } }

fn verdict_for(planned: Int, with_trap: Int, with_evening: Int) -> Verdict {
  Comparison(tenths(planned), tenths(with_trap), tenths(with_evening)).verdict
}

test verdict_for {
  5, 7, 6 => :trap
  5, 6, 7 => :evening
  5, 4, 6 => :evening
  5, 6, 6 => :equal
  5, 5, 5 => :neither
  5, 4, 5 => :neither
}
