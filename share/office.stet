// A payout office, where the money is collected.
import json { Json }

pub type OfficeName = Text
  where not it.is_blank() and it.char_count() <= 80, "Enter a name of up to 80 characters."

pub type Address = Text
  where not it.is_blank() and it.char_count() <= 200, "Enter an address of up to 200 characters."

pub type ShortText = Text where it.char_count() <= 80, "Keep this to 80 characters."

// An office that has closed stays on record, since places and their history may name it.
pub data Office {
  name: OfficeName,
  address: Address,
  hours: ShortText = "",
  phone: ShortText = "",
  is_open: Bool = true,
}

// Everyone may see all of an office, and an editor may set all of it.
pub Office is Json
