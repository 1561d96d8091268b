// What a sender may say before a place's name, as in "Purok 3, San Roque" or "taga San Roque".
import unicode
import ../share/spelling

// One or several in a row, as they were typed but without the separators around them. A purok
// counts as a zone.
pub data LeadIn { text: Text, has_zone: Bool }

pub data Split { lead_in: LeadIn, rest: Text }

// Each way to read the text as some lead-ins and then a name, with the fewest first. There are two
// for "taga Zone 1, Palo", since Zone 1 may be the name.
pub fn splits(said: Str) -> List<Split> {
  // Whatever could be passed over in what's left has been.
  claim every split in result {
    every inner in splits(split.rest) { result.any(it => it.rest == inner.rest) }
  }

  text = after_separators(said)
  first = first_split(text) else return []
  passed = text[..text.size - first.rest.size]

  // allow(may-not-terminate): each call takes off a lead-in, and a search has 200 characters
  later = splits(first.rest).map(it => Split {
    lead_in: LeadIn {
      text: "{passed}{it.lead_in.text}",
      has_zone: first.lead_in.has_zone or it.lead_in.has_zone,
    },
    rest: it.rest,
  })

  [first] + later
}

fn first_split(text: Str) -> Split? {
  after_zone = after_purok(text)
  rest = after_zone else try after_taga(text)
  if spelling.words(rest).is_empty() { return none }
  lead_in = LeadIn { text: text[..text.size - rest.size], has_zone: after_zone is not none }
  Split { lead_in, rest: after_separators(rest) }
}

fn after_taga(text: Str) -> Str? {
  (word, rest) = unicode.split_prefix_where(text, is_letter_or_digit)
  if word.equals_no_case_ascii("taga") { rest } else { none }
}

// The word may run into its number, as in "Purok3", but the number can't run on, as in "Purok 3A".
fn after_purok(text: Str) -> Str? {
  (word, after_word) = unicode.split_prefix_where(text, unicode.is_letter)
  (number, rest) = unicode.split_prefix_where(after_separators(after_word), is_letter_or_digit)
  is_number = not number.is_empty() and number.bytes.all(byte => byte.is_digit())
  if is_number and word.lower_ascii() is "purok" | "prk" | "zone" { rest } else { none }
}

fn is_letter_or_digit(c: Char) -> Bool { unicode.is_letter(c) or c.is_digit() }

pub fn after_separators(text: Str) -> Str { unicode.split_prefix_where(text, is_separator).1 }

// Pasted text may have another kind of space or hyphen.
fn is_separator(c: Char) -> Bool {
  c is ',' | '.' | '-' | '\u{2010}'..='\u{2015}' or unicode.trim("{c}").is_empty()
}
