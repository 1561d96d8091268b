// The details of a place's entry, in the order that a file and a page have them.
// `heading` is what a file calls each, and `label` is what a page does.
pub table Column | heading: Str | label: Str {
  place_name     | "name"       | "Name"
  kind           | "kind"       | "Kind"
  town           | "town"       | "Town"
  province       | "province"   | "Province"
  landmark       | "landmark"   | "Landmark"
  nicknames      | "nicknames"  | "Nicknames"
  old_names      | "old names"  | "Old names"
  office         | "office"     | "Payout office"
  listed         | "listed"     | "In lookups"
}
