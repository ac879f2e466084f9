// A chance as the user types it.

type TwoPlaces = Decimal(2)

pub const hundredths_in_all = 10_000

pub type Hundredths = Int where 0 <= it <= hundredths_in_all

// From 0% to 100%, in hundredths of a percent.
pub data Percent { hundredths: Hundredths }

pub Percent is Shown {
  fn text(self) -> Text {
    "{TwoPlaces.units(@hundredths).text().without_trailing_zeros()}%"
  }
}

pub Percent is FromText {
  misfit = "must be a percentage from 0 to 100, with at most two decimals"

  fn read(text: Str) -> Percent? {
    number = try TwoPlaces.read(text.trim_suffix("%"))
    Percent { hundredths: try Hundredths.of(number.units) }
  }
}
