// Tells Esc. from Escadaria, and a door's letter N from the sign nº.
//
// Nearly always, it's right to take one for the other, and a LooseKey does. It has "escadaria" for
// both of the first two, and "n" for both of the others. On some maps that would be a guess:
//
// - Beside an Escadinha Azul, Esc. Azul could be either staircase, while Escadaria Azul is just
//   one. SharedEsc finds those abbreviations, and each becomes one more name of all its lanes.
// - Door N5 isn't nº 5, though a sender may write N5 for either. So `is_sign_in_number` settles
//   which each N in the walks file is, and nº never reaches one that's a letter.
//
// An address is a close call if it has the loose key of one with a shared Esc. or a letter N. A
// Reader keeps the exact spelling of just those words in it, and reads every other address loosely.
// It also lists each form in which an envelope may show an address, so that a spelling which fits
// two doors is filed under both.
import ./address { Address }
import ./plain_text { begins_with_digit, runs_on, simplified, split_words, written_words }
import ./spelling { LooseKey, loose_key }

// For looking up a letter, in the trial or on a sheet. Two envelopes with the same key could mean
// the same doors. It's the address's loose key, with the `exact_words` that matter in a close call.
pub type AddressKey = distinct Text

// For a heading on the sheets. It's the name's loose key, with "esc" for an Esc. that's shared.
pub type LaneKey = distinct Text

// For a door's number or a mark in the walks file. `letters` has the positions of the words in
// `loose` that are a letter N, and so can't be written as nº.
pub data PlaceKey { loose: LooseKey, letters: List<Size> = [] }

// One way to write an address.
pub data Form { lane: Text, number: Text }

pub fn Form.written(self) -> Text { "{@lane} {@number}" }

// This form, and then the same with nº wherever a sender might add one to its number.
pub fn Form.signed_forms(self) -> List<Form> {
  claim result.size > 0 and result[0] == self

  [self] + with_signs(@number).map(number => Form { lane: @lane, number })
}

// Each word whose spelling matters doubles the ways to write an address, so only eight can.
const max_exact_words = 8

// Reads envelopes for one map. `close_calls` has, by an address's loose key, the positions of the
// words whose exact spelling matters.
pub type Reader { pub readonly shared_esc: SharedEsc, close_calls: Map<LooseKey, List<Size>> }

// `addresses` has all that are on the map.
pub fn Reader.new(take shared_esc: SharedEsc, addresses: [Address]) -> Reader {
  var reader = Reader { shared_esc, close_calls: Map() }
  for address in addresses {
    if reader.misread_words(address.form).is_empty() { continue }
    for form in address.form.signed_forms() { reader.add_close_call(form) }
  }

  reader
}

// The positions of the words in this form that the loose key would take for something else.
fn Reader.misread_words(self, form: Form) -> List<Size> {
  var found: List<Size> = if @shared_esc.has(form.lane) { [0] } else { [] }

  // Most numbers are just digits, and this saves time.
  if form.number.bytes.all(byte => byte.is_digit()) { return found }

  for at in place_key(form.number).letters {
    found.push(loose_key(form.lane).text().words().count() + at)
  }

  found
}

fn Reader.add_close_call(edit self, form: Form) {
  misread = @misread_words(form)
  edit places = @close_calls.get_or_insert(loose_key(form.written()), [])
  for at in misread {
    if places.size < max_exact_words { places.push_unique(at) }
  }
}

pub fn Reader.key(self, written: Str) -> AddressKey {
  key = loose_key(written)
  places = @close_calls.get(key) else return AddressKey(Text(key))
  exact = exact_words(written)
  var words = key.text().words().map(word => copy word)
  for at in places { words[at] = exact[at] }
  AddressKey(words.join(" "))
}

// The key covers the lane and the number together, because an envelope needn't show where one ends.
// "Rua 1 2 3" could be door 2-3 of Rua 1, or door 3 of Rua 1-2, and those have to collide.
pub fn Reader.key_of(self, form: Form) -> AddressKey { @key(form.written()) }

// An envelope shows the address that the map has as `listed` just when it has the key of one of
// these.
pub fn Reader.forms(self, listed: Form) -> List<Form> {
  claim result.size > 0 and result[0] == listed
  claim result == listed.signed_forms() + listed.signed_forms().flat_map(form => @respellings(form))

  signed = listed.signed_forms()
  respelled = signed.flat_map(form => @respellings(form))
  signed + respelled
}

// The other spellings of this form that have keys of their own.
pub fn Reader.respellings(self, form: Form) -> List<Form> {
  if @close_calls.is_empty() { return [] }

  written = form.written()
  places = @close_calls.get(loose_key(written)) else return []
  fixed = @misread_words(form)
  exact = exact_words(written)
  var ways: List<List<Text>> = [exact]
  for at in places {
    if fixed.has(at) or (at == 0 and @shared_esc.affects(form.lane)) { continue }
    ways += ways.map(words => words[..at] + [other_spelling(words[at])] + words[at + 1..])
  }

  cut = loose_key(form.lane).text().words().count()
  ways[1..].map(words => Form {
    lane: if words[..cut] == exact[..cut] { copy form.lane } else { words[..cut].join(" ") },
    number: if words[cut..] == exact[cut..] { copy form.number } else { words[cut..].join(" ") },
  })
}

fn other_spelling(exact_word: Str) -> Text {
  match exact_word {
    "esc" => "Escadaria"
    "escadaria" => "Esc."
    "N" => "nº"
    "nº" => "N"
    else => panic("no other word's spelling matters")
  }
}

// Every lane's name that an envelope with this form's key may begin with.
pub fn Reader.beginnings(self, form: Form) -> List<LaneKey> {
  written = form.written()
  key = loose_key(written)
  var found = List<LaneKey>()
  for name in take key.beginnings() {
    if @shared_esc.escadarias.has(name) {
      // Unless its first word is a close call, the key stands for both Esc. and Escadaria.
      is_either = not (@close_calls.get(key) is some(places) and places.has(0))
      is_short = is_abbreviated(written)
      if is_either or is_short { found.push(abbreviated_key(name)) }
      if is_short and not is_either { continue }
    }

    found.push(LaneKey(Text(name)))
  }

  found
}

// The words of the loose key, with those that it runs together kept apart: Esc. is "esc" and not
// "escadaria", and each "n" is "nº" if it's spelled out and "N" if it's bare.
fn exact_words(written: Str) -> List<Text> {
  // Simplifying would drop a º, but keeps a °.
  plain = spelling.without_thousands_dots(simplified(written.replace("º", "°")))
  var words = List<Text>()
  for part in plain.split_text("°") {
    // A ° came between the last word and this part.
    if words.last() == "N" { words[words.size - 1] = "nº" }

    for word in split_words(part) {
      for each in spelling.standard_word(word).words() {
        words.push(if each != "n" { each } else if word is "n" | "sn" { "N" } else { "nº" })
      }
    }
  }

  if words.first() is some(first) and first != "esc" { words[0] = spelling.kind_of_lane(first) }

  words
}

// The loose key of each Escadaria whose abbreviation another lane shares.
pub type SharedEsc { escadarias: Set<LooseKey> }

// `lanes` has each lane's names.
pub fn SharedEsc.new(lanes: [List<Text>]) -> SharedEsc {
  var escadarias = Map<LooseKey, Set<Size>>(), others = Map<LooseKey, Set<Size>>()
  for lane, names in lanes {
    for name in names {
      key = loose_key(abbreviated(name) else continue)
      edit kind = if key == loose_key(name) { escadarias } else { others }
      kind.get_or_insert(key, Set()).add(lane)
    }
  }

  var esc = SharedEsc { escadarias: Set() }
  for key, found in escadarias {
    if others.get(key) is some(more) and found.union(more).size > 1 { esc.escadarias.add(key) }
  }

  // Escadaria nº 2 also goes by Escadaria 2, and is shared if that is.
  for short in lanes.flat_map(names => names.filter_map(name => abbreviated(name))) {
    if name_without_signs(short) is some(plain) and esc.affects(plain) {
      esc.escadarias.add(loose_key(short))
    }
  }

  esc
}

// Whether this is one of those Escadarias' names, in full or abbreviated.
fn SharedEsc.affects(self, name: Str) -> Bool {
  not @escadarias.is_empty() and @escadarias.has(loose_key(name))
}

// Whether this name is a shared abbreviation, as Esc. Azul may be.
pub fn SharedEsc.has(self, name: Str) -> Bool { @affects(name) and is_abbreviated(name) }

// The abbreviation that a lane with this name shares with another.
pub fn SharedEsc.abbreviation_of(self, name: Str) -> Text? {
  short = try abbreviated(name)
  if @affects(short) { short } else { none }
}

// The Escadaria that a clerk would take this name for, if it's a shared abbreviation.
pub fn SharedEsc.escadaria_of(self, name: Str) -> LaneKey? {
  if @has(name) { LaneKey(Text(loose_key(name))) } else { none }
}

pub fn SharedEsc.lane_key(self, name: Str) -> LaneKey {
  key = loose_key(name)
  if @escadarias.has(key) and is_abbreviated(name) {
    abbreviated_key(key)
  } else {
    LaneKey(Text(key))
  }
}

fn abbreviated_key(escadaria: LooseKey) -> LaneKey {
  LaneKey("esc{escadaria.text().trim_prefix("escadaria")}")
}

fn is_abbreviated(name: Str) -> Bool { exact_words(name).first() == "esc" }

// Writes "Escadinha Azul" as "Esc. Azul", or returns none if the name isn't a staircase's.
fn abbreviated(name: Str) -> Text? {
  kind = copy loose_key(name).text().cut(' ').0
  if kind is not "escadaria" | "escadinha" | "escada" | "escadao" { return none }

  words = written_words(name)
  var end = 1
  while end < words.size and loose_key(words[..end].join("")).text().size < kind.size { end += 1 }
  "Esc. {words[end..].join("")}".trim_end()
}

// Whether the walks file means nº by this one of a name's `written_words`.
fn is_sign(words: [Text], at: Size) -> Bool {
  next = words.get(at + 1) else return false
  word = words[at]
  if loose_key(word) != "n" { return false }

  // The N of "12N" or "s/n" belongs to what comes before it.
  if at > 0 {
    before = words[at - 1]
    if runs_on(before) { return false }
    if loose_key(before) == "s" and not before.ends_with(" ") { return false }
  }

  // Without its º, it may be a word, as in "Beco no Alto". A bare N may be a block, as in N5.
  word.chars.any(char => char is 'º' | '°' | '№')
    or (begins_with_digit(next) and word.trim_chars(ascii_set(" -/")).size > 1)
}

// In a door's number, a bare N that follows its digits or comes just before its note is a letter,
// as in 12-N (1º andar).
fn is_sign_in_number(words: [Text], at: Size) -> Bool {
  if not is_sign(words, at) { return false }

  follows_digits = at > 0 and begins_with_digit(words[at - 1]) and not words[at - 1].has('(')
  not ((follows_digits or words[at].has('(')) and exact_words(words[at]) == ["N"])
}

// Reads "Travessa nº 2" as "Travessa 2", or returns none if the name has no such sign.
pub fn name_without_signs(name: Str) -> Text? { without_signs(name, is_sign) }

// Like `name_without_signs`, for a door's number or its note.
pub fn number_without_signs(number: Str) -> Text? { without_signs(number, is_sign_in_number) }

fn without_signs(written: Str, is_dropped: fn([Text], Size) -> Bool) -> Text? {
  words = written_words(written)
  var kept = List<Text>()
  for at, word in words {
    if not is_dropped(words, at) {
      kept.push(word)
    } else if kept.last() is some(before) and would_merge(before, words[at + 1]) {
      kept[kept.size - 1] += " "
    }
  }

  if kept.size == words.size { none } else { kept.join("") }
}

// With nothing in place of its sign, "1.nº 200" would turn into 1.200.
fn would_merge(before: Str, after: Str) -> Bool {
  loose_key(before + after) != loose_key("{before} {after}")
}

// Each place for a sign doubles the ways to write a number, so only the first four are used.
const max_ways = 16

// The ways to add nº to a door's number: at its start, or where digits follow a word in it.
fn with_signs(number: Str) -> List<Text> {
  words = written_words(number)
  var ways: List<Text> = [""]
  for at, word in words {
    if ways.size < max_ways and has_room_for_sign(words, at) {
      ways += ways.map(way => if at == 0 { "nº " } else { "{way.trim_end()} nº " })
    }

    for edit way in ways { way += word }
  }

  ways.split_off(1)
}

fn has_room_for_sign(words: [Text], at: Size) -> Bool {
  if at == 0 { return not is_sign_in_number(words, 0) }

  begins_with_digit(words[at])
    and not begins_with_digit(words[at - 1])
    and not is_sign_in_number(words, at - 1)
}

pub fn place_key(number: Str) -> PlaceKey {
  loose = loose_key(number)

  // Most numbers have no N but those of nº and s/n, and this saves time.
  if not has_lone_n(loose) or not number.split_text("nº").any(part => has_lone_n(loose_key(part))) {
    return PlaceKey { loose }
  }

  words = exact_words(with_signs_spelled_out(number))
  var letters = List<Size>()
  for at, word in words {
    if word == "N" and (at == 0 or words[at - 1] != "s") { letters.push(at) }
  }

  PlaceKey { loose, letters }
}

// Whether the key has an "n" that doesn't end an s/n.
fn has_lone_n(key: LooseKey) -> Bool {
  key.text().has('n') and " {key} ".replace(" s n ", " ").contains(" n ")
}

// The walks file may mean nº by a bare N before digits, as in "n. 5". This puts a ° after each sign
// that's before digits, so that the Ns that are still bare are letters.
fn with_signs_spelled_out(number: Str) -> Text {
  words = written_words(number)
  var text = ""
  for at, word in words {
    text += word
    if is_sign_in_number(words, at) and begins_with_digit(words[at + 1]) { text += "°" }
  }

  text
}
