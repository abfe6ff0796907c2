// The names by which a walks file refers to its own lanes and places.
import ./outline { Line }
import ./reader
import ./spelling

// Reads "A = B = C" as the names of a lane or a mark, where A is the main one. A name such as
// "Travessa nº 2" also goes by "Travessa 2".
pub fn parse(written: Str, line: Line) -> List<Text> {
  parse_with(written, line, reader.name_without_signs)
}

// Like `parse`, for a door's numbers or its notes.
pub fn parse_numbers(written: Str, line: Line) -> List<Text> {
  parse_with(written, line, reader.number_without_signs)
}

fn parse_with(written: Str, line: Line, without_signs: fn(Str) -> Text?) -> List<Text> {
  var names = List<Text>()
  for part in written.split('=') {
    name = part.trim()
    if spelling.loose_key(name) == "" { fail line.mistake("a name or a number is missing") }
    if name.bytes.any(byte => byte is ',' | '(' | ')') {
      fail line.mistake("\"{name}\" has a stray comma or parenthesis")
    }

    names.push(name)
    if without_signs(name) is some(shorter) { names.push(shorter) }
  }

  names
}

// A place on a lane, as in "14 on Escadão". A place's name may have the word "on" too, and so may a
// lane's, so `cuts` has a way to divide it for each one that isn't inside a door's note.
pub type Reference { pub readonly cuts: List<Cut> }

pub data Cut { place: Text, lane: Text }

// Returns none if there's nowhere to cut.
pub fn Reference.parse(written: Str) -> Reference? {
  parts = written.split_text(" on ").list()
  var cuts = List<Cut>()
  for at in 1..parts.size {
    (place, lane) = (parts[..at].join(" on "), parts[at..].join(" on "))
    if not (place.has('(') and lane.has(')')) { cuts.push(Cut { place, lane }) }
  }

  if cuts.is_empty() { none } else { Reference { cuts } }
}

// Finds the items of a list by the keys of their names.
pub type Index<K: Key + Copy + Owned> { main: Map<K, List<Size>>, any: Map<K, List<Size>> }

pub fn Index.new() -> Index<K> { Index { main: Map(), any: Map() } }

pub fn Index.add(edit self, keys: [K], item: Size) {
  @main.get_or_insert(keys[0], []).push(item)
  for key in Set.of(keys) { @any.get_or_insert(key, []).push(item) }
}

pub fn Index.has_main_name(self, key: K) -> Bool { @main.has(key) }

// Whether an item that comes before `end` has this name, as its main one or not.
pub fn Index.has_name_before(self, key: K, end: Size) -> Bool {
  @any.get(key) is some(items) and items[0] < end
}

// A main name wins, or an item whose only name is another's nickname could never be mentioned. That
// suits the file's author, but not a letter's sender, so mail is looked up in a Directory instead.
pub fn Index.find(self, key: K) -> List<Size> { @main.get(key) else @any.get(key) else [] }
