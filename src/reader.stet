// Reads addresses as one map needs them read. `spelling.key` takes Esc. for Escadaria and N for nº,
// and so does this, except in the few addresses where the map makes that a guess.
import ./spelling

// Each word whose spelling matters doubles the ways to write an address, so only eight can.
const max_exact_words = 8

// `shared` has the key of each Escadaria whose abbreviation another lane shares. `close_calls` has,
// by an address's `spelling.key`, the positions of the words whose exact spelling matters.
pub type Reader { shared: Set<Text> = Set(), close_calls: Map<Text, List<Size>> = Map() }

// `lanes` has each lane's names.
pub fn Reader.new(lanes: [List<Text>] = []) -> Reader {
  var escadarias = Map<Text, Set<Size>>(), others = Map<Text, Set<Size>>()
  for lane, names in lanes {
    for name in names {
      key = spelling.key(spelling.abbreviated(name) else continue)
      edit kind = if key == spelling.key(name) { escadarias } else { others }
      kind.get_or_insert(key, Set()).add(lane)
    }
  }

  var reader = Reader {}
  for key, found in escadarias {
    if others.get(key) is some(more) and found.union(more).size > 1 { reader.shared.add(key) }
  }

  // Escadaria nº 2 also goes by Escadaria 2, and is shared if that is.
  for short in lanes.flat_map(names => names.filter_map(name => spelling.abbreviated(name))) {
    if spelling.name_without_signs(short) is some(plain) and reader.is_shared(plain) {
      reader.shared.add(spelling.key(short))
    }
  }

  reader
}

fn Reader.is_shared(self, name: Str) -> Bool {
  not @shared.is_empty() and @shared.has(spelling.key(name))
}

// The nickname that a lane with this name shares with another, such as Esc. Azul.
pub fn Reader.nickname_for(self, name: Str) -> Text? {
  short = try spelling.abbreviated(name)
  if @is_shared(short) { short } else { none }
}

pub fn Reader.is_nickname(self, name: Str) -> Bool {
  @is_shared(name) and spelling.is_abbreviated(name)
}

// Names with the same key share a heading on the sheets.
pub fn Reader.lane_key(self, name: Str) -> Text {
  key = spelling.key(name)
  if @shared.has(key) and spelling.is_abbreviated(name) { nickname_key(key) } else { key }
}

fn nickname_key(escadaria: Str) -> Text { "esc{escadaria.trim_prefix("escadaria")}" }

// Two envelopes with the same key could mean the same doors.
pub fn Reader.key(self, written: Str) -> Text {
  key = spelling.key(written)
  places = @close_calls.get(key) else return key
  exact = spelling.exact_words(written)
  var words = key.words().map(word => copy word)
  for at in places { words[at] = exact[at] }
  words.join(" ")
}

// The positions of the words in this address that `spelling.key` would take for something else.
pub fn Reader.misread_words(self, lane: Str, number: Str) -> List<Size> {
  var found: List<Size> = if @is_nickname(lane) { [0] } else { [] }

  // Most numbers are just digits, and this saves time.
  if number.bytes.all(byte => byte.is_digit()) { return found }

  for at, word in spelling.number_key(number).words().list() {
    if word == "N" { found.push(spelling.key(lane).words().count() + at) }
  }

  found
}

// Call this for each way to write an address that has `misread_words`, before any is looked up.
pub fn Reader.note(edit self, lane: Str, number: Str) {
  misread = @misread_words(lane, number)
  edit places = @close_calls.get_or_insert(spelling.key("{lane} {number}"), [])
  for at in misread {
    if places.size < max_exact_words { places.push_unique(at) }
  }
}

// The other ways to write this address that have keys of their own, each as a lane and a number.
pub fn Reader.respellings(self, lane: Str, number: Str) -> List<(Text, Text)> {
  if @close_calls.is_empty() { return [] }

  written = "{lane} {number}"
  places = @close_calls.get(spelling.key(written)) else return []
  fixed = @misread_words(lane, number)
  exact = spelling.exact_words(written)
  var ways: List<List<Text>> = [exact]
  for at in places {
    if fixed.has(at) or (at == 0 and @is_shared(lane)) { continue }
    ways += ways.map(words => words[..at] + [other_spelling(words[at])] + words[at + 1..])
  }

  cut = spelling.key(lane).words().count()
  ways[1..].map(
    words => (
      if words[..cut] == exact[..cut] { copy lane } else { words[..cut].join(" ") },
      if words[cut..] == exact[cut..] { copy number } else { words[cut..].join(" ") },
    )
  )
}

fn other_spelling(exact_word: Str) -> Text {
  match exact_word {
    "esc" => "Escadaria"
    "escadaria" => "Esc."
    "N" => "nº"
    "nº" => "N"
    else => panic("no other word's spelling matters")
  }
}

// The `lane_key` of every name that an envelope with this address's key may begin with.
pub fn Reader.beginnings(self, written: Str) -> List<Text> {
  key = spelling.key(written)
  names = spelling.beginnings(key)
  if @shared.is_empty() { return names }

  is_either = not (@close_calls.get(key) is some(places) and places.has(0))
  is_short = spelling.is_abbreviated(written)
  names.filter(name => not @shared.has(name) or is_either or not is_short)
    + names
      .filter(name => @shared.has(name) and (is_either or is_short))
      .map(name => nickname_key(name))
}
