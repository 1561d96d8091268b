// A plain model of the directory, written from NOTES.md, for model_check.tests. It calls none of the
// server's code, and keeps a correction as the one thing that its author did.
import ../share/entries { Entry, Kind, Name }
import ../share/provinces { Province }

// There are few of each, so that places share them and corrections cross.
pub table Called | written: Str | typed: Str {
  nino | "Santo Niño" | "brgy. sto nino"
  nino_norte | "Santo Niño Norte" | "Santo-Nino NORTE"
  mabini | "Mabini" | "mabini, "
  luna | "Luna" | "Luna City"
}

pub fn Called.as_name(self) -> Name { Name.of(Text(@written)) else panic("each is a name") }

pub table Region | province: Province {
  leyte | :leyte
  cebu | :cebu
  abra | :abra
}

pub type Fix = rename(Called)
  | set_kind(Kind)
  | set_town(Called?)
  | set_province(Region?)
  | set_landmark(Called?)
  | add_nickname(Called)
  | drop_nickname(Called)
  | set_listed(Bool)

pub fn fixed(entry: Entry, fix: Fix) -> Entry {
  var after = copy entry
  match fix {
    :rename(called) => {
      after.name = called.as_name()
      after.old_names = (entry.old_names + [copy entry.name]).filter(it => it != after.name)
    }
    :set_kind(kind) => after.kind = kind
    :set_town(town) => after.town = town.map(it => it.as_name())
    :set_province(region) => after.province = region?.province
    :set_landmark(landmark) => after.landmark = landmark.map(it => it.as_name())
    :add_nickname(called) => if not after.nicknames.has(called.as_name()) {
      after.nicknames.push(called.as_name())
    }
    :drop_nickname(called) => after.nicknames.retain(it => it != called.as_name())
    :set_listed(is_listed) => after.is_listed = is_listed
  }

  if after.kind is :town { after.town = none }
  after
}

pub type Work = new_place(Entry) | correction(was: Entry, fix: Fix)

pub data Waiting { place_id: Text, work: Work }

// `waiting` is oldest first.
pub data Model { places: Map<Text, Entry> = Map(), waiting: List<Waiting> = [] }

pub fn Model.outcome(self, change: Waiting) -> Entry {
  match change.work {
    :new_place(entry) => copy entry
    :correction(_, fix) => fixed(@places[change.place_id], fix)
  }
}

pub fn Model.would_duplicate(self, change: Waiting) -> Bool {
  @places.any((id, other) => {
    id != change.place_id
      and is_copy_of(@outcome(change), other)
      and not (@places.get(change.place_id) is some(now) and is_copy_of(now, other))
  })
}

fn is_copy_of(entry: Entry, other: Entry) -> Bool {
  if not (entry.is_listed and other.is_listed) { return false }
  if entry.province is none or (entry.kind is :village and entry.town is none) {
    return entry == other
  }

  (entry.name == other.name or other.old_names.has(entry.name))
    and (entry.kind, entry.town, entry.province) == (other.kind, other.town, other.province)
    and (entry.landmark is none or other.landmark is none or entry.landmark == other.landmark)
}

pub fn Model.accepts(self, change: Waiting, is_by_editor: Bool) -> Bool {
  is_waiting = @waiting.any(other => {
    other.work == change.work and (change.work is :new_place(_) or other.place_id == change.place_id)
  })

  @places.get(change.place_id) != @outcome(change)
    and not @would_duplicate(change)
    and (is_by_editor or not is_waiting)
}

pub fn Model.approve(edit self, change: Waiting) {
  after = @outcome(change)
  @places[change.place_id] = after
}
