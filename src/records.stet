// The rows that are saved for places and for changes to them.
import server/store
import ../share/entries { Entry }
import ../share/spelling

// `change_id` is the approved change that made the entry what it is.
pub data Place { entry: Entry, change_id: Text }

pub type Note = Text where it.char_count() <= 500, "Keep this to 500 characters."

pub type Reason = Text
  where not it.is_blank() and it.char_count() <= 500, "Say why, in up to 500 characters."

// What someone asked for. `was` is the entry that they were correcting, or none for a new place.
pub data Proposal {
  place_id: Text,
  was: Entry?,
  wanted: Entry,
  note: Note = "",
  author_id: Text,
  at: Moment,
}

// `before` and `after` can differ from the proposal's entries, if another change came in between.
pub type Approval {
  pub readonly editor_id: Text,
  pub readonly at: Moment,
  pub readonly before: Entry?,
  pub readonly after: Entry,
}

pub Approval is store.Row

// This is the only way to make one, and main.stet lists who may call it.
pub fn Approval.new(editor_id: Str, at: Moment, before: Entry?, after: Entry) -> Approval {
  Approval { editor_id, at, before, after }
}

pub data Refusal { editor_id: Text, at: Moment }

pub type Outcome = waiting | approved(Approval) | declined(Refusal) | withdrawn

// Which editor approved or declined it, and when.
pub fn Outcome.decider(self) -> (Text, Moment)? {
  match self {
    :approved(approval) => (approval.editor_id, approval.at)
    :declined(refusal) => (refusal.editor_id, refusal.at)
    :waiting | :withdrawn => none
  }
}

pub data Change { proposal: Proposal, outcome: Outcome = :waiting }

pub data ChangeIndexes {
  place: store.Index<Text>,
  author: store.Index<Text>,
  waiting: store.Index<Moment>,
  decided: store.Index<Moment>,
}

pub ChangeIndexes is store.Indexes<Text, Change> {
  fn add_keys(edit self, _id: Text, change: Change) {
    @place.add(change.proposal.place_id)
    @author.add(change.proposal.author_id)
    if change.outcome is :waiting { @waiting.add(change.proposal.at) }
    if change.outcome.decider() is some((_, at)) { @decided.add(at) }
  }
}

// These have only the places that are listed.
pub data PlaceIndexes {
  name: store.Index<Text>,  // by each key that finds the place
  town_and_name: store.Index<(Text, Text)>,
  office: store.Index<Text>,
  renamed_town: store.Index<Text>,  // by each name that it has had
}

pub PlaceIndexes is store.Indexes<Text, Place> {
  fn add_keys(edit self, _id: Text, place: Place) {
    claim every key: Text {
      @name.has(key) == ((old @name).has(key) or place.entry.is_found_by(key))
    }

    claim every key: Text {
      @renamed_town.has(key) == ((old @renamed_town).has(key) or place.entry.is_renamed_town(key))
    }

    claim every address: (Text, Text) {
      @town_and_name.has(address)
        == ((old @town_and_name).has(address) or is_filed_under(place.entry, address.0, address.1))
    }

    entry = place.entry
    if not entry.is_listed { return }
    if entry.office_id is some(id) { @office.add(id) }
    add_each(edit @name, search_keys(entry))
    official_keys = Set.of(entry.official_names().map(name => spelling.key(name)))
    add_each_in(edit @town_and_name, town_key(entry), official_keys)
    if entry.kind is :town and not entry.old_names.is_empty() {
      add_each(edit @renamed_town, official_keys)
    }
  }
}

fn search_keys(entry: Entry) -> Set<Text> {
  claim if entry.is_listed {
    every key: Text { result.has(key) == entry.is_found_by(key) }
  }

  names = entry.all_names()
  var keys = Set<Text>()
  for at, name in names {
    invariant every key: Text {
      keys.has(key) == (any done in names[..at] { spelling.has_run(done, key) })
    }

    keys.extend(spelling.keys_in(name))
  }

  keys
}

fn add_each(edit index: store.Index<Text>, keys: Set<Text>) {
  claim every key: Text { index.has(key) == ((old index).has(key) or keys.has(key)) }

  for key in keys { index.add(key) }
}

fn add_each_in(edit index: store.Index<(Text, Text)>, town: Text, keys: Set<Text>) {
  claim every address: (Text, Text) {
    index.has(address) == ((old index).has(address) or (address.0 == town and keys.has(address.1)))
  }

  for key in keys { index.add((copy town, copy key)) }
}

pub spec fn is_filed_under(entry: Entry, town: [u8], name: [u8]) -> Bool {
  entry.is_listed and town == town_key_of(entry) and entry.was_ever_called(name)
}

// A town is in no town, though an earlier release may have saved it with one.
pub spec fn town_key_of(entry: Entry) -> [u8] {
  if entry.kind is :village and entry.town is some(town) {
    spelling.key_of(town)
  } else {
    spelling.key_of("")
  }
}

pub fn town_key(entry: Entry) -> Text {
  claim result == town_key_of(entry)

  spelling.key(entry.kind.town_if_any(entry.town) else "")
}
