import odds { Odds, Places }

// Lists each outcome's values and its chance, as in "[0, 1]=3/4 [1, 1]=1/4".
pub fn shown(found: Odds) -> Text {
  found.outcomes.map(outcome => "{outcome.values}={outcome.chance}").join(" ")
}

// The same with percentages, as in "[0, 1]=75.0% [1, 1]=25.0%".
pub fn shown_rounded(found: Odds, places: Places) -> Text {
  found.percentages(places).map(outcome => "{outcome.values}={outcome.percentage}").join(" ")
}
