// Runs generated days of work on both the server and model.tests, and compares them.
import calls { Seen }
import extra/data_table { Query }
import server/scenarios { TestClient, kill, start }
import ../share/asking { Answer, Detail }
import ../share/entries { Entry, Kind, Name }
import ./account { joined, signed_in }
import ./directory
import ./file_helpers { Sheet }
import ./helpers {
  add, add_office, amend, as_name, as_said, entry_of, ids_in, listed, look_up, saying, set_open,
  village,
}
import ./last_place { Found }
import ./lookup { Lookup }
import ./main { play }
import ./model { Branch, Called, Fix, Model, Piece, Pieces, Region, Waiting }
import ./proposals
import ./review { Case }

with scenarios

// One of the places, or of the changes that are waiting, counting round.
type Pick = u8 where it < 5

type Action =
  | propose(name: Called, town: Called?, region: Region?, is_by_editor: Bool)
  | correct(place: Pick, fixes: (Fix, Fix))
  | correct_as_editor(place: Pick, fix: Fix)
  | approve(Pick)
  | withdraw(Pick)
  | close_or_reopen(Branch)
  | crash

type Day = List<Action> where it.size <= 12

// What a sender says about a detail. `truth_of` is something that's true of one of the places.
type Reply = truth_of(place: Pick, which: Pick) | elsewhere | unknown

type Replies = List<(Detail, Reply)> where it.size <= 3

data World { editor: TestClient, clerk: TestClient, model: Model = Model {} }

fn World.without_places() -> World {
  var world = World { editor: signed_in("admin"), clerk: joined("carlo") }
  for branch in Branch.all {
    world.model.office_ids[branch] = add_office(world.editor, branch.name)
  }

  world
}

fn World.new() -> World {
  var world = World.without_places()
  (ormoc, bogo) = (copy world.model.office_ids[:ormoc], copy world.model.office_ids[:bogo])
  first_places = [
    village("Santo Niño", "Mabini", :leyte, ormoc),
    Entry { ..village("Santo Niño", "Luna", :cebu, bogo), nicknames: ["Mabini"] },
    Entry { ..village("Santo Niño Norte", none, :leyte), landmark: "Luna" },
    Entry { name: "Mabini", kind: :town, province: :leyte, office_id: ormoc },
  ]

  for entry in first_places { world.propose(entry, true) }
  world
}

fn World.propose(edit self, entry: Entry, is_by_editor: Bool) {
  author = if is_by_editor { @editor } else { @clerk }
  var change = Waiting { place_id: "", work: :new_place(entry) }
  if not @model.accepts(change, is_by_editor) {
    expect add(author, entry) fails e and e.kind is :invalid
    return
  }

  change.place_id = add(author, entry)
  if is_by_editor { @model.approve(change) } else { @model.waiting.push(change) }
}

fn World.correct(edit self, place: Pick, fix: Fix, is_by_editor: Bool) {
  author = if is_by_editor { @editor } else { @clerk }
  id = copy @model.places.keys()[Int(place) % @model.places.size]
  was = copy @model.places[id]

  // A form leaves the old names to the server.
  wanted = Entry { ..@model.fixed(was, fix), old_names: was.old_names }
  change = Waiting { place_id: id, work: :correction(was, fix) }
  if not @model.accepts(change, is_by_editor) {
    expect amend(author, id, entry => entry = wanted) fails e and e.kind is :invalid
    return
  }

  amend(author, id, entry => entry = wanted)
  if is_by_editor { @model.approve(change) } else { @model.waiting.push(change) }
}

// Approves it, or declines it once that has been refused.
fn World.decide(edit self, at: Int) {
  change = @model.waiting.remove(at)
  change_id = copy listed(@editor, :waiting)[at].id
  current: Entry? = @model.places.get(change.place_id)
  approval = Server.review.approve(Seen.of(Case { change_id, current }))
  if @model.closed_office_in(change) is some(branch) {
    expect @editor.send(approval) fails e and e.message == "{branch.name} has closed."
    @editor.send(Server.review.decline(change_id, "It has closed."))
  } else if @model.would_duplicate(change) {
    expect @editor.send(approval) fails e and e.message.starts_with("That place is already")
    @editor.send(Server.review.decline(change_id, "It's there already."))
  } else {
    @editor.send(approval)
    @model.approve(change)
  }
}

fn World.act(edit self, action: Action) {
  count = @model.waiting.size
  match action {
    :propose(name, town, region, is_by_editor) => {
      @propose(
        village(name.as_name(), town.map(it => it.as_name()), region?.province),
        is_by_editor,
      )
    }
    :correct(place, (first, second)) => for fix in [first, second] { @correct(place, fix, false) }
    :correct_as_editor(place, fix) => @correct(place, fix, true)
    :approve(pick) => if count > 0 { @decide(Int(pick) % count) }
    :withdraw(pick) => if count > 0 {
      at = Int(pick) % count
      @clerk.send(Server.proposals.withdraw(listed(@clerk, :waiting)[at].id))
      @model.waiting.remove(at)
    }
    :close_or_reopen(branch) => {
      was_closed = @model.closed.has(branch)
      set_open(@editor, branch.name, was_closed)
      if was_closed { @model.closed.retain(it => it != branch) } else { @model.closed.push(branch) }
    }
    :crash => {
      kill()
      start([])
    }
  }
}

fn World.expect_same_places(self) {
  for id, entry in @model.places { expect entry_of(@clerk, id) == entry }
  expect @clerk.send(Server.directory.size()) == @model.places.size
  expect listed(@clerk, :waiting).map(it => it.place.id) == @model.waiting.map(it => it.place_id)
}

// Looks a name up, and again after each reply.
fn World.expect_same_lookups(self, said: Called, replies: Replies) {
  called = @model.searched_for(said)
  var answers = List<Answer>()
  @expect_same_lookup(said, answers)
  matches = @model.left(called, [])
  for (detail, reply) in replies {
    if matches.is_empty() { return }
    value: Text? = match reply {
      :truth_of(place, which) => {
        truths = @model.truths(matches[Int(place) % matches.size], called, detail)
        truths.get(Int(which) % max(truths.size, 1))
      }
      :elsewhere => "Elsewhere"
      :unknown => none
    }

    answers.push(Answer { detail, value })
    @expect_same_lookup(said, answers)
  }
}

fn World.expect_same_lookup(self, said: Called, answers: [Answer]) {
  lookup = look_up(@clerk, said.typed, answers)

  // No place here has a name that's like a lead-in, so one only brings its line and its caution.
  called = @model.searched_for(said)
  address = as_said("taga Purok 3, {said.typed}")
  var after_lead_in = Lookup { ..lookup, said: address, passed_over: "taga Purok 3" }
  if edit after_lead_in.found is some(one)
      and not @model.is_a_village_called(one.place.id, called) {
    one.doubtful_lead_in = "taga Purok 3"
  }

  expect look_up(@clerk, address, answers) == after_lead_in
  expect lookup.found?.doubtful_lead_in is none

  left = @model.left(called, answers)
  expect ids_in(lookup).sorted() == left
  expect lookup.matched == @model.left(called, []).size
  expect lookup.waiting_namesakes == @model.waiting_namesakes(called)
  expect lookup.steps.map(step => step.left)
    == List.filled_by(answers.size, i => @model.left(called, answers[..i + 1]).size)

  for place in lookup.places {
    entry = @model.places[place.id]
    expect (place.name, place.kind, place.province)
      == (Text(entry.name), entry.kind, entry.province)
    expect (place.town else "") == (entry.town else "")
  }

  expect lookup.questions.map(it => (it.detail, it.worst_case)) == @model.ranking(called, answers)
  for question in lookup.questions {
    expect question.choices.map(it => (copy it.label, it.left)).sorted()
      == @model.choices(called, answers, question.detail)
  }

  expect lookup.found?.place.id == (if left is [only] { some(only) } else { none })
  if lookup.found is some(found) { @expect_same_answer(found, called, answers) }
}

fn World.expect_same_answer(self, found: Found, called: Called, answers: [Answer]) {
  id = found.place.id
  given = if found.payout is :at(office) { Text(office.name) } else { "" }
  nearest = Branch.all.first_where(it => @model.places[id].office_id == @model.office_ids[it])
  expect given == (if nearest is some(it) and not @model.closed.has(it) { it.name } else { "" })
  expect found.has_waiting_change == @model.waiting.any(change => change.place_id == id)
  expect found.may_return.map(place => place.id).sorted() == @model.may_return(called, answers)
  expect found.unchecked == answers.filter(answer => {
    answer.value is not none and @model.truths(id, called, answer.detail).is_empty()
  })
}

test "the server agrees with a plain model" (day: Day, replies: Replies) {
  set_time_limit(2m)
  play(() => {
    var world = World()
    for action in day {
      world.act(action)
      world.expect_same_places()
    }

    for said in Called.all { world.expect_same_lookups(said, replies) }
    while world.model.waiting.size > 0 { world.decide(0) }
    world.expect_same_places()
    for said in Called.all { world.expect_same_lookups(said, replies) }
  })
}

// A day seldom has two places that are so alike.
test "they agree on a correction that makes a place like another" (
  fix: Fix,
  town: Called?,
  region: Region?,
  is_by_editor: Bool,
) {
  play(() => {
    var world = World.without_places()
    first = village("Mabini", town.map(it => it.as_name()), region?.province)
    world.propose(first, true)
    world.propose(Entry { ..world.model.fixed(first, fix), old_names: [] }, true)
    world.correct(0, fix, is_by_editor)
    if world.model.waiting.size > 0 { world.decide(0) }
    world.expect_same_places()
  })
}

// Nor does it often close an office while a correction waits.
test "they agree on a correction whose office may have closed" (
  place: Pick,
  wanted: Branch?,
  meanwhile: Fix,
  closed: Branch,
) {
  play(() => {
    var world = World()
    world.correct(place, :set_office(wanted), false)
    world.correct(place, meanwhile, true)
    world.act(:close_or_reopen(closed))
    world.act(:approve(0))
    world.expect_same_places()
  })
}

// Nor does it often narrow to one place while corrections to the others wait.
test "they agree on what waiting corrections do to a lookup of any one place" (
  corrections: ((Pick, Fix), (Pick, Fix), (Pick, Fix)),
) {
  set_time_limit(2m)
  play(() => {
    var world = World()
    for (place, fix) in [corrections.0, corrections.1, corrections.2] {
      world.correct(place, fix, false)
    }

    ids = world.model.left(:nino, [])
    for id in ids {
      for detail in Detail.all {
        for value in world.model.truths(id, :nino, detail) {
          province = world.model.truths(id, :nino, :province).first()
          answers = [Answer { detail, value }, Answer { detail: :province, value: province }]
          world.expect_same_lookup(:nino, answers)
          world.expect_same_lookup(:nino, answers + [saying(:town, "Mabini")])
        }
      }
    }
  })
}

fn spelled(pieces: [Piece]) -> Text { pieces.map(piece => piece.written).join(" ") }

fn with_comma(said: [Piece], at: Int) -> Text {
  if 0 < at < said.size { "{spelled(said[..at])}, {spelled(said[at..])}" } else { spelled(said) }
}

type Names = List<Pieces> where it.size <= 6

test "they agree on names that start like a lead-in" (names: Names, said: Pieces, comma: Pick) {
  play(() => {
    editor = signed_in("admin")
    ids = List.filled_by(names.size, at => {
      name = as_name(spelled(names[at]))
      add(editor, village(name, Name.of("Town {at}"), :leyte))
    })

    at = Int(comma)
    lookup = look_up(editor, with_comma(said, at))
    for i, id in ids {
      expect ids_in(lookup).has(id) == model.is_listed_for(names, names[i], said, at)
    }
  })
}

type Places = List<(Pieces, Kind)> where 1 <= it.size <= 4

test "they agree on when a zone that was passed over brings a caution" (
  places: Places,
  comma: Pick,
) {
  set_time_limit(2m)
  play(() => {
    editor = signed_in("admin")
    for at, (name, kind) in places {
      landmark = Name.of("Pier {at}")
      _ = add(editor, Entry { name: as_name(spelled(name)), kind, landmark })
    }

    names = places.map(place => copy place.0)
    lead_ins: List<List<Piece>> = [
      [],
      [:taga],
      [:zone],
      [:taga, :zone],
      [:zone, :taga],
      [:zone, :zone],
    ]
    for at, (name, kind) in places {
      only_it = [saying(:landmark, "Pier {at}")]
      for rest in [name[..], name[..1], name[name.size - 1..]] {
        for said in lead_ins.filter_map(lead_in => Pieces.of(lead_in + rest)) {
          found = look_up(editor, with_comma(said, comma), only_it).found
          quoted = model.quoted_for(names, name, kind, said, comma)
          expect found?.doubtful_lead_in == quoted.map(end => with_comma(said[..end], comma))
        }
      }
    }
  })
}

// Two cells of a row, of which the second is left out if it's in the first's column.
data RowEdit { place: Pick, fixes: (Fix, Fix), is_ticked: Bool }

type RowEdits = List<RowEdit> where it.size <= 4

type Meanwhile = List<Action> where it.size <= 5

// Downloads everything, edits it, and brings it back after others have been at work.
fn World.correct_by_file(edit self, edits: RowEdits, meanwhile: [Action]) {
  ids = @editor.send(Server.directory.list(Query {})).rows.map(row => copy row.id)
  var sheet = Sheet.downloaded(@editor)
  downloaded = copy @model.places
  for action in meanwhile { @act(action) }

  var confirmed = copy @model
  var shown = List<(Int, Bool)>(), mistakes = List<Int>(), ticked = List<Int>()
  for at, id in ids {
    row = edits.first_where(it => Int(it.place) % ids.size == at) else continue
    (number, was, (first, second)) = (at + 2, downloaded[id], row.fixes)
    is_one_column = model.cell_for(was, first).0 == model.cell_for(was, second).0
    fixes: List<Fix> = if is_one_column { [first] } else { [first, second] }
    for (heading, cell) in fixes.map(fix => model.cell_for(was, fix)) {
      sheet = sheet.setting(number, heading, cell)
    }

    (after, is_clash) = @model.row_outcome(id, was, fixes)
    if @model.closed_office_in(Waiting { place_id: id, work: :new_place(after) }) is not none {
      mistakes.push(number)
    } else if is_clash or after != @model.places[id] {
      shown.push((number, is_clash))
      if row.is_ticked { ticked.push(number) }
      if row.is_ticked or not is_clash { confirmed.places[id] = after }
    }
  }

  changed = ids.filter(id => confirmed.places[id] != @model.places[id])
  for at, id in ids {
    if changed.has(id) and @model.is_made_a_duplicate(confirmed, id) { mistakes.push(at + 2) }
  }

  ticks =
    sheet.preview(@editor).rows.filter(row => ticked.has(row.number)).map(row => copy row.tick)
  preview = sheet.preview(@editor, ticks)
  expect preview.rows.map(row => (row.number, not row.clashes.is_empty())) == shown
  expect preview.mistakes.map(mistake => mistake.number) == mistakes.sorted()
  @expect_same_places()
  if mistakes.is_empty() {
    expect @editor.send(sheet.confirmation(preview, ticks)) == changed.size
    @model = confirmed
  } else {
    expect @editor.send(sheet.confirmation(preview, ticks)) fails e and e.kind is :invalid
  }

  @expect_same_places()
}

test "they agree on a file of corrections" (edits: RowEdits, meanwhile: Meanwhile) {
  set_time_limit(2m)
  play(() => {
    var world = World()
    world.correct_by_file(edits, meanwhile)
    while world.model.waiting.size > 0 { world.decide(0) }
    world.expect_same_places()
  })
}

// A day seldom changes the very details that a file does, or has two places that a file makes
// alike.
test "they agree on a file whose places are alike, and have changed since" (
  fixes: (Fix, Fix, Fix),
  apart: Fix,
  are_ticked: (Bool, Bool),
) {
  set_time_limit(2m)
  play(() => {
    var world = World.without_places()
    first = village("Mabini", "Luna", :leyte)
    world.propose(first, true)
    world.propose(Entry { ..world.model.fixed(first, apart), old_names: [] }, true)
    rows: RowEdits = [
      RowEdit { place: 0, fixes: (fixes.0, apart), is_ticked: are_ticked.0 },
      RowEdit { place: 1, fixes: (fixes.1, apart), is_ticked: are_ticked.1 },
    ]

    world.correct_by_file(rows, [:correct_as_editor(0, fixes.2), :correct_as_editor(1, fixes.0)])
  })
}
