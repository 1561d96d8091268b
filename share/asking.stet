// The details that a clerk can ask a sender for, and the answers that they've had so far.

// They're in the order that a sender is likely to know them, which settles a tie between two
// questions. `takes_other` says that an answer which is on no record still means something. A place
// is in only one town, but it can be near any number of landmarks that nobody has written down.
pub table Detail | label: Str        | question: Str                              | in_filipino: Str                      | takes_other: Bool {
  province       | "Province"        | "Which province is it in?"                 | "Saang probinsya po?"                 | true
  town           | "Town"            | "Which town or city is it in?"             | "Saang bayan o lungsod po?"           | true
  islands        | "Island group"    | "Is it in Luzon, the Visayas or Mindanao?" | "Sa Luzon, Visayas o Mindanao po?"    | true
  full_name      | "Full name"       | "What's its full name?"                    | "Ano po ang buong pangalan ng lugar?" | false
  kind           | "Town or village" | "Is it a town or a village?"               | "Bayan po ba ito o barangay?"         | false
  landmark       | "Landmark"        | "What landmark is it near?"                | "Ano pong palatandaan ang malapit?"   | false
  nickname       | "Other name"      | "Does it go by another name?"              | "May iba po ba itong tawag?"          | false
}

// `value` is none if the sender doesn't know.
pub data Answer { key detail: Detail, value: Text? }

// An answer as it's written in the page's address, such as "town:Palo", or "town" if the sender
// doesn't know.
pub fn Answer.written(self) -> Text {
  if @value is some(value) { "{@detail.name}:{value}" } else { Text(@detail.name) }
}

pub fn Answer.read(text: Str) -> Answer? {
  (name, value) = text.cut(':')
  Answer { detail: try Detail.from_name(name), value: value.map(it => Text(it)) }
}

test "an answer is read back as it was written" (answer: Answer) {
  expect Answer.read(answer.written()) == answer
}
