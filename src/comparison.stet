// Decides whether another trap or another evening helps more.
import ./fraction { Fraction }

pub type Verdict = trap | evening | equal | neither

// One figure with each addition to a plan: the odds of reaching the goal, or the cats caught.
pub data Comparison { with_trap: Fraction, with_evening: Fraction, verdict: Verdict }

// An addition helps only if it raises the figure above that of the plan as it is.
pub spec fn Comparison.is_fair(self, planned: Fraction) -> Bool {
  match @verdict {
    :trap => @with_trap.is_above(planned) and @with_trap.is_above(@with_evening)
    :evening => @with_evening.is_above(planned) and @with_evening.is_above(@with_trap)
    :equal => @with_trap.is_above(planned)
      and @with_evening.is_above(planned)
      and not @with_trap.is_above(@with_evening)
      and not @with_evening.is_above(@with_trap)
    :neither => not @with_trap.is_above(planned) and not @with_evening.is_above(planned)
  }
}

pub fn Comparison.new(
  planned: Fraction,
  with_trap: Fraction,
  with_evening: Fraction,
) -> Comparison {
  claim result.with_trap == with_trap and result.with_evening == with_evening
  claim result.is_fair(planned)

  trap_lead = with_trap.compare(with_evening)
  verdict: Verdict = if with_trap.compare(planned) <= 0 and with_evening.compare(planned) <= 0 {
    :neither
  } else if trap_lead > 0 {
    :trap
  } else if trap_lead < 0 {
    :evening
  } else {
    :equal
  }

  Comparison { with_trap, with_evening, verdict }
}
