// A plain model of the directory, written from NOTES.md, for model_check.tests. It calls none of
// the server's code, and keeps a correction as the one thing that its author did.
import ../share/asking { Answer, Detail }
import ../share/entries { Entry, Kind, Name }
import ../share/provinces { Province }
import ./helpers { as_name }

// There are few of each, so that places share them and corrections cross.
pub table Called | written: Str       | typed: Str {
  nino           | "Santo Niño"       | "brgy. sto nino"
  nino_norte     | "Santo Niño Norte" | "Santo-Nino NORTE"
  p_nino         | "Santo P. Niño"    | "Sto. P Nino"
  mabini         | "Mabini"           | "mabini, "
  luna           | "Luna"             | "Luna City"
}

pub fn Called.as_name(self) -> Name { as_name(@written) }

pub table Region | province: Province {
  leyte          | :leyte
  cebu           | :cebu
  abra           | :abra
}

pub type Branch = ormoc | bogo

pub type Fix =
  | rename(Called)
  | set_kind(Kind)
  | set_town(Called?)
  | set_province(Region?)
  | set_landmark(Called?)
  | add_nickname(Called)
  | drop_nickname(Called)
  | set_office(Branch?)
  | set_listed(Bool)

pub fn Model.fixed(self, entry: Entry, fix: Fix) -> Entry {
  var after = copy entry
  match fix {
    :rename(called) => {
      after.name = called.as_name()
      after.old_names = (entry.old_names + [copy entry.name]).filter(it => it != after.name)
    }
    :set_kind(kind) => after.kind = kind
    :set_town(town) => after.town = town.map(it => it.as_name())
    :set_province(region) => after.province = region?.province
    :set_landmark(landmark) => after.landmark = landmark.map(it => it.as_name())
    :add_nickname(called) => if not after.nicknames.has(called.as_name()) {
      after.nicknames.push(called.as_name())
    }
    :drop_nickname(called) => after.nicknames.retain(it => it != called.as_name())
    :set_office(branch) => after.office_id = branch.map(it => copy @office_ids[it])
    :set_listed(is_listed) => after.is_listed = is_listed
  }

  if after.kind is :town { after.town = none }
  after
}

pub type Work = new_place(Entry) | correction(was: Entry, fix: Fix)

pub data Waiting { place_id: Text, work: Work }

// `waiting` is oldest first.
pub data Model {
  office_ids: Map<Branch, Text> = Map(),
  closed: List<Branch> = [],
  places: Map<Text, Entry> = Map(),
  waiting: List<Waiting> = [],
}

pub fn Model.outcome(self, change: Waiting) -> Entry {
  match change.work {
    :new_place(entry) => copy entry
    :correction(_, fix) => @fixed(@places[change.place_id], fix)
  }
}

// The closed office that it would newly give its place.
pub fn Model.closed_office_in(self, change: Waiting) -> Branch? {
  given = @outcome(change).office_id
  if given == @places.get(change.place_id)?.office_id { return none }
  @closed.first_where(branch => given == @office_ids[branch])
}

pub fn Model.would_duplicate(self, change: Waiting) -> Bool {
  after = @outcome(change)
  @places.any((id, other) => {
    was_one = @places.get(change.place_id) is some(now)
      and now.name == after.name
      and is_duplicate_of(now, other)
    id != change.place_id and is_duplicate_of(after, other) and not was_one
  })
}

fn is_duplicate_of(entry: Entry, other: Entry) -> Bool {
  if not (entry.is_listed and other.is_listed) { return false }
  if entry.province is none or (entry.kind is :village and entry.town is none) {
    return entry == other
  }

  (entry.name == other.name or other.old_names.has(entry.name))
    and (entry.kind, entry.town, entry.province) == (other.kind, other.town, other.province)
    and (entry.landmark is none or other.landmark is none or entry.landmark == other.landmark)
}

pub fn Model.accepts(self, change: Waiting, is_by_editor: Bool) -> Bool {
  is_waiting = @waiting.any(other => {
    other.work == change.work
      and (change.work is :new_place(_) or other.place_id == change.place_id)
  })

  @places.get(change.place_id) != @outcome(change)
    and not @would_duplicate(change)
    and @closed_office_in(change) is none
    and (is_by_editor or not is_waiting)
}

pub fn Model.approve(edit self, change: Waiting) {
  after = @outcome(change)
  @places[change.place_id] = after
}

// ## Looking a place up

fn is_match(name: Str, called: Called) -> Bool {
  name.starts_with(called.written) or name.replace(" P. ", " ").starts_with(called.written)
}

fn has_a_match(entry: Entry, called: Called) -> Bool {
  entry.is_listed and names_of(entry).any(name => is_match(name, called))
}

fn official_names_of(entry: Entry) -> List<Text> {
  [Text(entry.name)] + entry.old_names.map(name => Text(name))
}

fn names_of(entry: Entry) -> List<Text> {
  official_names_of(entry) + entry.nicknames.map(name => Text(name))
}

pub fn Model.is_a_village_called(self, id: Str, called: Called) -> Bool {
  @places[id].kind is :village
    and names_of(@places[id])
      .any(it => it == called.written or it.replace(" P. ", " ") == called.written)
}

// If no place has Norte in its name, that's taken for a word after the name.
pub fn Model.searched_for(self, said: Called) -> Called {
  is_split = said is :nino_norte and @left(said, []).is_empty() and not @left(:nino, []).is_empty()
  if is_split { :nino } else { said }
}

// Each true answer about a place. There are none if that detail is blank.
pub fn Model.truths(self, id: Str, called: Called, detail: Detail) -> List<Text> {
  entry = @places[id]
  match detail {
    :province => if entry.province is some(it) { [Text(it.label)] } else { [] }
    :islands => if entry.province is some(it) { [Text(it.islands.label)] } else { [] }
    :landmark => if entry.landmark is some(it) { [Text(it)] } else { [] }
    :kind => [Text(entry.kind.label)]
    :town => if entry.kind is :town { official_names_of(entry) } else { @towns_of(entry) }
    :full_name => names_of(entry).filter(name => is_match(name, called))
    :nickname =>
      names_of(entry).filter(name => entry.nicknames.size > 0 and not is_match(name, called))
  }
}

fn Model.towns_of(self, village: Entry) -> List<Text> {
  town = Text(village.town else return [])
  may_be_it = @places.values().filter(other => {
    other.is_listed
      and other.kind is :town
      and official_names_of(other).has(town)
      and (other.province is none or village.province is none or other.province == village.province)
  })

  [town] + may_be_it.flat_map(official_names_of)
}

// The ids of the places that are left, in order of id.
pub fn Model.left(self, called: Called, answers: [Answer]) -> List<Text> {
  @places.keys().sorted().filter(id => {
    has_a_match(@places[id], called) and answers.all(answer => {
      truths = @truths(id, called, answer.detail)
      truths.is_empty() or truths.has(answer.value else return true)
    })
  })
}

// Each answer that's on record for the places that are left, and how many it would leave.
pub fn Model.choices(self, called: Called, answers: [Answer], detail: Detail) -> List<(Text, Int)> {
  truths = @left(called, answers).flat_map(id => @truths(id, called, detail))
  distinct = Set.of(truths).into_list().sorted()
  distinct.map(value => (copy value, @left_by(called, answers, detail, value)))
}

fn Model.left_by(self, called: Called, answers: [Answer], detail: Detail, value: Str) -> Int {
  @left(called, answers + [Answer { detail, value: Text(value) }]).size
}

// The questions to offer and their worst cases, best first.
pub fn Model.ranking(self, called: Called, answers: [Answer]) -> List<(Detail, Int)> {
  count = @left(called, answers).size
  var ranking = List<(Detail, Int)>()
  for detail in Detail.all {
    if answers.any(answer => answer.detail == detail) { continue }
    var outcomes = @choices(called, answers, detail).map(choice => choice.1)
    if detail is :province | :town | :islands {
      outcomes.push(@left_by(called, answers, detail, "Elsewhere"))
    }

    if outcomes.any(left => 0 < left < count) { ranking.push((detail, outcomes.max() else 0)) }
  }

  ranking.sorted_by(((detail, worst_case)) => (worst_case, Int(detail)))
}

pub fn Model.waiting_namesakes(self, called: Called) -> Int {
  @waiting.count(change => {
    has_a_match(@outcome(change), called) and not @left(called, []).has(change.place_id)
  })
}

// The places that were ruled out, but wouldn't be once one of their corrections was approved.
pub fn Model.may_return(self, called: Called, answers: [Answer]) -> List<Text> {
  ruled_out = @left(called, []).filter(id => not @left(called, answers).has(id))
  ruled_out.filter(id => @waiting.any(change => {
    var approved = copy self
    approved.approve(change)
    change.place_id == id and approved.left(called, answers).has(id)
  }))
}

// ## Lead-ins

// Here names and what's said are made of the same few pieces, so a name may start like a lead-in.
pub table Piece | written: Str {
  taga          | "Taga"
  zone          | "Zone 1"
  luna          | "Luna"
  norte         | "Norte"
}

pub type Pieces = List<Piece> where 1 <= it.size <= 4

fn has_in_a_row(name: [Piece], wanted: [Piece]) -> Bool {
  for start in 0..name.size {
    if name[start..].starts_with(wanted) { return true }
  }

  false
}

// The name that's searched for if no lead-in is passed over. A comma follows `comma` of the pieces.
fn name_in(names: [Pieces], said: [Piece], comma: Int) -> [Piece] {
  if 0 < comma < said.size and names.any(name => has_in_a_row(name, said[..comma])) {
    return said[..comma]
  }

  if names.any(name => has_in_a_row(name, said)) { return said }
  for end in reverse 1..said.size {
    if names.any(name => name[..] == said[..end]) { return said[..end] }
  }

  said
}

// Whether a place with this name is listed, in a directory that has all of `names`.
pub fn is_listed_for(names: [Pieces], name: Pieces, said: Pieces, comma: Int) -> Bool {
  not starts_that_find(names, name, said, comma).is_empty()
}

// How many pieces a caution quotes, if that place is the one that remains.
pub fn quoted_for(names: [Pieces], name: Pieces, kind: Kind, said: Pieces, comma: Int) -> Int? {
  starts = starts_that_find(names, name, said, comma)
  needs_a_zone = starts.all(start => said[..start].has(:zone))
  is_in_full = starts.any(start => name_in(names, said[start..], comma - start) == name[..])
  if needs_a_zone and not (kind is :village and is_in_full) { starts.min() } else { none }
}

fn starts_that_find(names: [Pieces], name: Pieces, said: Pieces, comma: Int) -> List<Int> {
  starts = List
    .filled_by(said.size, at => Int(at))
    .filter(start => said[..start].all(piece => piece is :taga | :zone))
  starts.filter(start => has_in_a_row(name, name_in(names, said[start..], comma - start)))
}

// ## A file of corrections

// The column that a fix edits, and the cell that it leaves in a row that was downloaded as `was`.
pub fn cell_for(was: Entry, fix: Fix) -> (Text, Text) {
  match fix {
    :rename(called) => ("name", Text(called.written))
    :set_kind(kind) => ("kind", Text(kind.name))
    :set_town(town) => ("town", Text(town?.written else ""))
    :set_province(region) => ("province", Text(region?.province.label else ""))
    :set_landmark(landmark) => ("landmark", Text(landmark?.written else ""))
    :add_nickname(called) => ("nicknames", (was.nicknames + [called.as_name()]).join(";"))
    :drop_nickname(called) =>
      ("nicknames", was.nicknames.filter(it => it != called.written).join(";"))
    :set_office(branch) => ("office", Text(branch?.name else ""))
    :set_listed(is_listed) => ("listed", Text(if is_listed { "yes" } else { "no" }))
  }
}

fn Model.is_already_so(self, entry: Entry, fix: Fix) -> Bool {
  if fix is :set_town(town) { return entry.town == town.map(it => it.as_name()) }
  @fixed(entry, fix) == entry
}

fn has_changed(was: Entry, now: Entry, fix: Fix) -> Bool {
  match fix {
    :rename(_) => was.name != now.name
    :set_kind(_) => was.kind != now.kind
    :set_town(_) => was.town != now.town
    :set_province(_) => was.province != now.province
    :set_landmark(_) => was.landmark != now.landmark
    :set_office(_) => was.office_id != now.office_id
    :set_listed(_) => was.is_listed != now.is_listed
    :add_nickname(_) | :drop_nickname(_) => false
  }
}

// What a row's fixes would make of its place now, and whether they clash. Each has its own column.
pub fn Model.row_outcome(self, id: Str, was: Entry, fixes: [Fix]) -> (Entry, Bool) {
  is_town =
    fixes.has(:set_kind(:town)) or (was.kind is :town and not fixes.has(:set_kind(:village)))
  edits = fixes
    .filter(fix => not @is_already_so(was, fix))
    .map(fix => if fix is :set_town(_) and is_town { Fix.set_town(none) } else { copy fix })
    .filter(fix => not @is_already_so(was, fix))

  now = @places[id]
  var after = copy now
  for fix in edits.sorted_by(it => it is not :set_kind(_)) { after = @fixed(after, fix) }
  (after, edits.any(fix => has_changed(was, now, fix) and not @is_already_so(now, fix)))
}

// Whether a file that led to `confirmed` made this place a duplicate of another. It didn't if the
// place was one anyway, unless its own row would have been enough.
pub fn Model.is_made_a_duplicate(self, confirmed: Model, id: Str) -> Bool {
  (before, after) = (@places[id], confirmed.places[id])
  confirmed.places.any((other_id, other) => {
    earlier = @places[other_id]
    was_one_anyway = before.name == after.name
      and is_duplicate_of(before, other)
      and (is_duplicate_of(before, earlier) or not is_duplicate_of(after, earlier))
    other_id != id and is_duplicate_of(after, other) and not was_one_anyway
  })
}
