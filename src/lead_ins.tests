fn shown(said: Str) -> Text {
  splits(said).map(it => "{it.lead_in.text}|{it.rest}").join(" or ")
}

test shown {
  "Purok 3, San Roque"            => "Purok 3|San Roque"
  "PRK. 12 san roque"             => "PRK. 12|san roque"
  "Taga-San Roque"                => "Taga|San Roque"
  "taga Zone 4, San Roque"        => "taga|Zone 4, San Roque or taga Zone 4|San Roque"
  " , purok3., Bo. Obrero, Leyte" => "purok3|Bo. Obrero, Leyte"
  "Zone\u{a0}2 \u{2013} Ñiño"     => "Zone\u{a0}2|Ñiño"
  "Purok 3 (San Roque)"           => "Purok 3|(San Roque)"
  "Purok 3 4"                     => "Purok 3|4"
  "taga Purok Malinis, Obrero"    => "taga|Purok Malinis, Obrero"
  "taga Purok 3"                  => "taga|Purok 3"
  "taga taga Luna"                => "taga|taga Luna or taga taga|Luna"
  "Purok 3, taga Luna"            => "Purok 3|taga Luna or Purok 3, taga|Luna"
  "Purok 3, Zone 4, Luna"         => "Purok 3|Zone 4, Luna or Purok 3, Zone 4|Luna"
  "Purok 3, Zone 4"               => "Purok 3|Zone 4"
  "Purok 3, Zone IV, Luna"        => "Purok 3|Zone IV, Luna"
}

test "nothing else is a lead-in" {
  expect splits(each("Purok Malinis, Obrero", "Zone IV Luna", "Purok Luna", "3 Luna")).is_empty()
  expect splits(each("Purok 3A, Luna", "Purok #3, Luna", "Purok No. 3, Luna")).is_empty()
  expect splits(each("Tagaytay Norte", "Tagañao", "taga3 Luna", "Zones 3 Luna")).is_empty()
  expect splits(each("Obrero, Purok 3, Palo", "Brgy. Zone 1, Palo", "Luna taga Palo")).is_empty()
}

test "a lead-in needs a name after it" {
  expect splits(each("", "taga", "Taga-", "Purok 3", "Purok 3, ?", "Zone 12.")).is_empty()
}

table Gap | written: Str {
  space   | " "
  comma   | ", "
  hyphen  | "-"
  period  | "."
  several | " .,- "
}

test "any lead-in is quoted as it was typed, and leaves just what follows it" (
  gaps: (Gap, Gap, Gap),
  number: u16,
  name: Text,
) {
  purok = "{each("Purok", "PRK", "zOne")}{gaps.0.written}{number}"
  lead_in = each("TAGA", "{purok}", "taga{gaps.1.written}{purok}")
  rest = "x{name}"
  said = "{each("", gaps.1.written)}{lead_in}{gaps.2.written}{rest}"
  expect splits(said).last()
    == Split { lead_in: LeadIn { text: lead_in, has_zone: lead_in != "TAGA" }, rest }
}
