// Percentages with a fixed number of decimal places, for people to read.

must only panic explicitly

pub type Places = Int where 0 <= it <= 12

// `units` counts in the last place, so 8.3% is 83 units with one place.
pub data Percentage { units: Size, places: Places }

Percentage is Shown {
  fn text(self) -> Text {
    if @places == 0 { return "{@units}%" }
    one_percent = 10.pow(@places)
    "{@units / one_percent}.{(@units % one_percent).zero_pad(@places)}%"
  }
}
