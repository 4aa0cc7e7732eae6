import odds { Odds }

// Lists each outcome's values and its chance, as in "[0, 1]=3/4 [1, 1]=1/4".
pub fn shown(found: Odds) -> Text {
  found.outcomes.map(outcome => "{outcome.values}={outcome.chance}").join(" ")
}
