// The places that the clerk says are near one another.
import ./lists { Entry }
import ./synonyms { Synonyms }
import ./words { Word }

// The meanings of the words in a place's name. It's empty if the place isn't known.
pub type Place = List<Text>

// What people write in place of leaving a blank.
const unknown_names: List<List<Word>> = [words.split("unknown"), words.split("N/A")]

// Returns the place that a record's words name.
pub fn named(name: [Word], synonyms: Synonyms) -> Place {
  place = synonyms.meanings_of(name)
  if unknown_names.any(unknown => synonyms.meanings_of(unknown) == place) { [] } else { place }
}

pub table Closeness | points: Int {
  same              | 25
  near              | 15
  elsewhere         | 0
  unknown           | 0
}

// Holds the lines that name each place. Nearness doesn't carry from one line to another, or both
// ends of a long platform would be near each other.
pub type Nearby { lines: Map<Place, List<Int>> }

// The names on one line of the list.
pub type Group = List<Entry>

pub fn read(text: Str, synonyms: Synonyms) -> Nearby {
  var groups = List<Group>()
  lists.each_line(text, (entries, line) => {
    lists.check_group(entries, line)
    groups.push(entries)
  })

  Nearby.of(groups, synonyms)
}

pub fn Nearby.of(listed: [Group], synonyms: Synonyms) -> Nearby {
  Nearby { lines: lines_by_place(listed.map(group => places_in(group, synonyms))) }
}

pub fn places_in(group: Group, synonyms: Synonyms) -> List<Place> {
  group.map(name => synonyms.meanings_of(name))
}

fn lines_by_place(listed: [List<Place>]) -> Map<Place, List<Int>> {
  var lines = Map<Place, List<Int>>()
  for line, places in listed {
    for place in places { lines.get_or_insert(place, []).push(line) }
  }

  lines
}

pub fn Nearby.closeness(self, lost: Place, found: Place) -> Closeness {
  if lost.is_empty() or found.is_empty() { return :unknown }
  if lost == found { return :same }

  lost_lines = @lines.get(lost) else return :elsewhere
  found_lines = @lines.get(found) else return :elsewhere
  if lost_lines.any(line => found_lines.has(line)) { :near } else { :elsewhere }
}
