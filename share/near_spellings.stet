// What a clerk may have meant by a name that's unfinished or mistyped. This only decides what's
// offered to them, and never which places match.
import ./numerals
import ./spelling

// What a key may start with, if the last word is still being typed. "San Vi" may go on to be San
// Vicente or San VII. The first has that word as it was typed.
pub fn key_starts(text: Str) -> List<Text> {
  all = spelling.marked_words(text)
  last = all.last()?.as_written() else return [""]
  before = all[..all.size - 1].map(word => word.text[..]).join("")
  ([Text(last)] + numerals.starting_with(last)).map(ending => "{before}{ending}")
}

// Whether one key is likely to be a mistyping of the other.
pub fn is_close(a: Str, b: Str) -> Bool { slips(a, b, min(a.size, b.size)) is not none }

// How many slips turn one key into the other, unless that's too many for a name of this size.
pub fn slips(a: Str, b: Str, size: Int) -> Int? {
  allowed = if size < 7 { 1 } else { 2 }
  if (a.size - b.size).abs() > allowed { return none }
  count = edit_distance(a.bytes, b.bytes)
  if count <= allowed { count } else { none }
}

// The fewest bytes that have to be added, removed or replaced to turn one into the other.
fn edit_distance(a: [u8], b: [u8]) -> Int {
  var costs = List.filled_by(b.size + 1, j => Int(j))
  for i, byte in a {
    var diagonal = costs[0]
    costs[0] = i + 1
    for j, other in b {
      replaced = diagonal + (if byte == other { 0 } else { 1 })
      diagonal = costs[j + 1]
      costs[j + 1] = min(replaced, min(costs[j], diagonal) + 1)
    }
  }

  costs[b.size]
}
