// What the directory says about one place.
import json { Json }
import ./provinces { Province }
import ./spelling

pub type Name = Text
  where it.char_count() <= 80 and has_letter_or_digit(it), "Enter a name of up to 80 characters."

pub fn has_letter_or_digit(text: Str) -> Bool {
  text.bytes.any(byte => byte is 'a'..='z' | 'A'..='Z' | '0'..='9')
}

pub table Kind | label: Str {
  village      | "Village"
  town         | "Town or city"
}

// Only a village is in a town.
pub fn Kind.town_if_any(self, town: Name?) -> Name? {
  if self is :village { copy town } else { none }
}

// A detail that nobody knows is none. `town` is the one that a village is in, so a town has none. A
// place that turns out to be a duplicate is unlisted, which keeps it out of lookups.
pub data Entry {
  name: Name,
  kind: Kind = :village,
  town: Name? = none,
  province: Province? = none,
  landmark: Name? = none,
  nicknames: List<Name> = [],
  old_names: List<Name> = [],
  office_id: Text? = none,
  is_listed: Bool = true,
}

// Everyone may see all of an entry, and propose any of it.
pub Entry is Json

// Its name, and each that it used to have.
pub fn Entry.official_names(self) -> List<Name> { [copy @name] + @old_names }

pub fn Entry.all_names(self) -> List<Name> { @official_names() + @nicknames }

// Whether a search for this key should find it.
pub spec fn Entry.is_found_by(self, key: [u8]) -> Bool {
  @is_listed and (any name in [@name] + @old_names + @nicknames { spelling.has_run(name, key) })
}

// Whether it's listed, and one of its names has these words in a row.
pub spec fn Entry.has_words(self, typed: [Text]) -> Bool {
  @is_listed and (any name in [@name] + @old_names + @nicknames { spelling.has_words(name, typed) })
}

pub spec fn Entry.was_ever_called(self, key: [u8]) -> Bool {
  any name in [@name] + @old_names { spelling.key_of(name) == key }
}

// Whether it's a listed town that has had several names, of which one has this key.
pub spec fn Entry.is_renamed_town(self, key: [u8]) -> Bool {
  @is_listed and @kind is :town and @old_names.size > 0 and @was_ever_called(key)
}

// The old names that are worth showing. This leaves out another spelling of its present one, unless
// that has a word which the present one isn't found by.
pub fn Entry.former_names(self) -> List<Name> {
  @old_names.filter(name => {
    if spelling.key(name) != spelling.key(@name) { return true }
    present_keys = spelling.keys_in(@name)
    spelling.words(name).any(word => not present_keys.has(word))
  })
}

pub fn Entry.keeps_names_of(self, earlier: Entry) -> Bool {
  (earlier.name == @name or @old_names.has(earlier.name))
    and earlier.old_names.all(name => name == @name or @old_names.has(name))
}

// Whether it's one of these, however it's spelled.
pub spec fn is_among(name: Str, names: [Name]) -> Bool {
  any other in names { spelling.key_of(other) == spelling.key_of(name) }
}

pub fn has_name(names: [Name], name: Str) -> Bool {
  claim result == is_among(name, names)

  names.any(other => spelling.key(other) == spelling.key(name))
}
