// Runs generated days of work on both the server and model.tests, and compares them.
import calls { Seen }
import server/scenarios { TestClient, kill, start }
import ../share/entries { Entry }
import ./account { joined, signed_in }
import ./changes { listed }
import ./directory
import ./main { play }
import ./model { Called, Fix, Model, Region, Waiting, fixed }
import ./offices { add_office }
import ./proposals { add, amend, entry_of, village }
import ./review { Case }

with scenarios

// One of the places, or of the changes that are waiting, counting round.
type Pick = u8 where it < 5

type Action =
  | propose(name: Called, town: Called?, region: Region?, is_by_editor: Bool)
  | correct(place: Pick, fixes: (Fix, Fix))
  | correct_as_editor(place: Pick, fix: Fix)
  | approve(Pick)
  | withdraw(Pick)
  | crash

type Day = List<Action> where it.size <= 12

data World { editor: TestClient, clerk: TestClient, model: Model = Model {} }

fn World.new() -> World {
  var world = World { editor: signed_in("admin"), clerk: joined("carlo") }
  (ormoc, bogo) = (add_office(world.editor, "Ormoc"), add_office(world.editor, "Bogo"))
  first_places = [
    village("Santo Niño", "Mabini", :leyte, ormoc),
    Entry { ..village("Santo Niño", "Luna", :cebu, bogo), nicknames: ["Mabini"] },
    Entry { ..village("Santo Niño Norte", none, :leyte), landmark: "Luna" },
    Entry { name: "Mabini", kind: :town, province: :leyte, office_id: ormoc },
  ]

  for entry in first_places { world.propose(entry, true) }
  world
}

fn World.propose(edit self, entry: Entry, is_by_editor: Bool) {
  author = if is_by_editor { @editor } else { @clerk }
  var change = Waiting { place_id: "", work: :new_place(entry) }
  if not @model.accepts(change, is_by_editor) {
    expect add(author, entry) fails e and e.kind is :invalid
    return
  }

  change.place_id = add(author, entry)
  if is_by_editor { @model.approve(change) } else { @model.waiting.push(change) }
}

fn World.correct(edit self, place: Pick, fix: Fix, is_by_editor: Bool) {
  author = if is_by_editor { @editor } else { @clerk }
  id = copy @model.places.keys()[Int(place) % @model.places.size]
  was = copy @model.places[id]

  // A form leaves the old names to the server.
  wanted = Entry { ..fixed(was, fix), old_names: was.old_names }
  change = Waiting { place_id: id, work: :correction(was, fix) }
  if not @model.accepts(change, is_by_editor) {
    expect amend(author, id, entry => entry = wanted) fails e and e.kind is :invalid
    return
  }

  amend(author, id, entry => entry = wanted)
  if is_by_editor { @model.approve(change) } else { @model.waiting.push(change) }
}

// Approves it unless that would list a place twice, and then declines it.
fn World.decide(edit self, at: Int) {
  change = @model.waiting.remove(at)
  change_id = copy listed(@editor, :waiting)[at].id
  current: Entry? = @model.places.get(change.place_id)
  approval = Server.review.approve(Seen.of(Case { change_id, current }))
  if @model.would_duplicate(change) {
    expect @editor.send(approval) fails e and e.message.starts_with("That place is already")
    @editor.send(Server.review.decline(change_id, "It's there already."))
  } else {
    @editor.send(approval)
    @model.approve(change)
  }
}

fn World.act(edit self, action: Action) {
  count = @model.waiting.size
  match action {
    :propose(name, town, region, is_by_editor) => {
      @propose(
        village(name.as_name(), town.map(it => it.as_name()), region?.province),
        is_by_editor,
      )
    }
    :correct(place, (first, second)) => for fix in [first, second] { @correct(place, fix, false) }
    :correct_as_editor(place, fix) => @correct(place, fix, true)
    :approve(pick) => if count > 0 { @decide(Int(pick) % count) }
    :withdraw(pick) => if count > 0 {
      at = Int(pick) % count
      @clerk.send(Server.proposals.withdraw(listed(@clerk, :waiting)[at].id))
      @model.waiting.remove(at)
    }
    :crash => {
      kill()
      start([])
    }
  }
}

fn World.expect_same_places(self) {
  for id, entry in @model.places { expect entry_of(@clerk, id) == entry }
  expect @clerk.send(Server.directory.size()) == @model.places.size
  expect listed(@clerk, :waiting).map(it => it.place.id) == @model.waiting.map(it => it.place_id)
}

test "the server agrees with a plain model" (day: Day) {
  set_time_limit(2m)
  play(() => {
    var world = World()
    for action in day {
      world.act(action)
      world.expect_same_places()
    }

    while world.model.waiting.size > 0 { world.decide(0) }
    world.expect_same_places()
  })
}
