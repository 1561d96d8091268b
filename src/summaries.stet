// A place as it's shown in a list of namesakes.
import text_search
import ../share/entries { Entry, Kind }
import ../share/provinces { Province }

// It has no office, so a page can't show one before a single place remains.
pub data Summary {
  key id: Text,
  name: Text,
  kind: Kind,
  town: Text?,
  province: Province?,
  landmark: Text?,
  nicknames: List<Text>,
  former_names: List<Text>,
}

pub fn Summary.new(id: Str, entry: Entry) -> Summary {
  Summary {
    id,
    name: entry.name,
    kind: entry.kind,
    town: entry.town.map(town => Text(town)),
    province: entry.province,
    landmark: entry.landmark.map(landmark => Text(landmark)),
    nicknames: entry.nicknames.map(name => Text(name)),
    former_names: entry.former_names().map(name => Text(name)),
  }
}

// By province and then by town, with the blanks last.
pub fn in_order(places: [Summary]) -> List<Summary> {
  claim is_permutation(result, places)

  places.sorted_by(place => {
    (
      place.province is none,
      place.province?.label else "",
      place.town is none and place.kind is :village,
      text_search.fold(place.town else place.name),
    )
  })
}
