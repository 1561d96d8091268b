// What a place's entry may lack, by which the directory can be filtered.
pub table Gap   | label: Str {
  no_town       | "No town"
  no_province   | "No province"
  no_office     | "No office"
  closed_office | "Office closed"
  unlisted      | "Not in lookups"
}
