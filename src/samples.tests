// Small colonies for tests to generate, in both the program's form and the model's.
import ./colony { Colony, Group }
import ./evening { Habits, Readiness }
import ./forecast { Effort }
import ./model { Booking, Cat, Totals }
import ./percent { Hundredths, Percent }
import ./traps { Resources }

pub data Member { is_bold: Bool, is_neutered: Bool }
pub type Members = List<Member> where it.size <= 5
pub type TrapsOrPlaces = Int where 1 <= it <= 4
pub type ExtraTrapsOrPlaces = Int where 0 <= it <= 2
pub type CatsToSpare = Int where 0 <= it <= 2  // Unneutered cats that the goal leaves out.
pub type Evenings = Int where 0 <= it <= 3

pub data Sample {
  members: Members,
  habits: Habits,
  traps: TrapsOrPlaces,
  places: TrapsOrPlaces,
  cats_to_spare: CatsToSpare,
  books_as_needed: Bool,
}

pub fn habits(bold: (Hundredths, Hundredths), shy: (Hundredths, Hundredths)) -> Habits {
  Habits { bold: readiness(bold), shy: readiness(shy) }
}

fn readiness(chances: (Hundredths, Hundredths)) -> Readiness {
  Readiness { before: Percent { hundredths: chances.0 }, after: Percent { hundredths: chances.1 } }
}

// Each pair is the number of cats, and how many of those are neutered.
pub fn colony_of(bold: (Size, Size), shy: (Size, Size)) -> Colony {
  Colony {
    bold: Group { cats: bold.0, neutered: bold.1 },
    shy: Group { cats: shy.0, neutered: shy.1 },
  }
}

pub fn Sample.colony(self) -> Colony {
  colony_of(
    (@members.count(cat => cat.is_bold), @members.count(cat => cat.is_bold and cat.is_neutered)),
    (
      @members.count(cat => not cat.is_bold),
      @members.count(cat => not cat.is_bold and cat.is_neutered),
    ),
  )
}

pub fn Sample.resources(self) -> Resources { Resources { traps: @traps, places: @places } }

pub fn Sample.cats(self) -> List<Cat> {
  @members.map(member => {
    chances = if member.is_bold { @habits.bold } else { @habits.shy }
    Cat {
      is_bold: member.is_bold,
      is_neutered: member.is_neutered,
      before: chances.before.hundredths,
      after: chances.after.hundredths,
    }
  })
}

pub fn Sample.goal(self) -> Int {
  max(@members.count(cat => not cat.is_neutered) - @cats_to_spare, 0)
}

// Returns the model's totals after no evenings, one evening and so on.
pub fn Sample.model_history(self, evenings: Int, more_traps: Int = 0) -> List<Totals> {
  booking = Booking { places: @places, is_as_needed: @books_as_needed }
  model.history(@cats(), @traps + more_traps, booking, @goal(), evenings)
}

pub fn Sample.model_totals(self, evenings: Int, more_traps: Int = 0) -> Totals {
  @model_history(evenings, more_traps)[evenings]
}

pub fn Sample.effort(self) -> Effort {
  Effort {
    colony: @colony(),
    habits: @habits,
    resources: @resources(),
    goal: @goal(),
    books_as_needed: @books_as_needed,
  }
}
