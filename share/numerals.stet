// The Roman numerals from I to XX, in lower case.

const numerals: List<Text> = [
  "i", "ii", "iii", "iv", "v", "vi", "vii", "viii", "ix", "x",
  "xi", "xii", "xiii", "xiv", "xv", "xvi", "xvii", "xviii", "xix", "xx",
]

pub fn in_digits(word: Str) -> Text? {
  // Every word of every name is asked about, and this turns nearly all of them away at once.
  if not word.bytes.all(letter => letter is 'i' | 'v' | 'x') { return none }
  numerals.find_where(it => it == word).map(at => "{at + 1}")
}

// The number, in digits, of each numeral that starts with these letters.
pub fn starting_with(letters: Str) -> List<Text> {
  numerals.filter(it => it.starts_with(letters)).filter_map(it => in_digits(it))
}
