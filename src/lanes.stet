// The lanes and what one passes on the way up each of them, found by the names that the walks file
// uses for them.
import ./address { DoorId }
import ./names { Reference }
import ./outline { Line }
import ./reader { PlaceKey, SharedEsc, place_key }
import ./spelling { LooseKey, loose_key }

// Sides are as they're seen on the way up. A door that's `ahead` is on neither side.
pub type Side = left | right | ahead

// A mark is a landmark or a corner, which gets no mail.
pub type Place = door(id: DoorId, side: Side) | mark

// `places` goes from the bottom of the lane, or its mouth, to the top.
pub type Lane {
  pub readonly names: List<Text>,
  pub readonly places: List<Place>,
  place_index: names.Index<PlaceKey>,
}

pub fn Lane.name(self) -> Str { @names[0] }

pub fn Lane.add_place(edit self, place: Place, place_names: [Text]) {
  var keys = place_names.map(name => place_key(name))

  // Only a door's N can't be written as nº.
  if place is :mark {
    keys += place_names.map(name => PlaceKey { loose: loose_key(name) })
  }

  @place_index.add(keys, @places.size)
  @places.push(place)
}

pub fn Lane.find_place(self, name: Str, line: Line) -> Size {
  // A bare N is a letter if any place has it so, and may otherwise stand for nº.
  var found = @place_index.find(place_key(name))
  if found.is_empty() {
    found = @place_index.find(PlaceKey { loose: loose_key(name) })
  }

  if found.is_empty() {
    fail line.mistake("{@name()} has no door or mark called \"{name}\"")
  }

  if found.size > 1 {
    fail line.mistake("\"{name}\" could mean {found.size} places on {@name()}")
  }

  found[0]
}

// `all_names` and `index` cover every lane in the file, and `added` has those read so far.
pub type Lanes {
  all_names: List<List<Text>>,
  index: names.Index<LooseKey>,
  pub readonly shared_esc: SharedEsc,
  added: List<Lane> = [],
}

// This names every lane before any is added, since one further down can change what a name means. A
// mistake in a heading is left to `begin`, so that one above it is reported first.
pub fn Lanes.new(file: [Line]) -> Lanes {
  var all_names = List<List<Text>>(), index = names.Index<LooseKey>()
  for line in file {
    lane_names = names.parse(line.after("lane") else continue, line) catch _ { continue }
    if index.has_main_name(loose_key(lane_names[0])) { continue }

    index.add(lane_names.map(name => loose_key(name)), all_names.size)
    all_names.push(lane_names)
  }

  shared_esc = SharedEsc(all_names)
  Lanes { all_names, index, shared_esc }
}

// The file's next lane, with no places yet. `written_names` is what follows "lane" in its heading.
pub fn Lanes.begin(self, written_names: Str, line: Line) -> Lane {
  var lane_names = names.parse(written_names, line)
  for name in lane_names { @refuse_shared_esc(name, line) }
  if @position(lane_names[0], line) < @added.size {
    fail line.mistake(
      "another lane's first name is \"{lane_names[0]}\", so put a different one first"
    )
  }

  lane_names += lane_names.filter_map(name => @shared_esc.abbreviation_of(name))
  Lane { names: lane_names, places: [], place_index: names.Index() }
}

pub fn Lanes.add(edit self, take lane: Lane) { @added.push(lane) }

// `line` is the one that mentions the lane, and is blamed if the name doesn't settle which it is.
// Until every lane has been added, as for a `same as`, it has to mean one above the current lane.
pub fn Lanes.find(self, name: Str, line: Line) -> read Lane {
  @refuse_shared_esc(name, line)
  if @added.size < @all_names.size and not @index.has_name_before(loose_key(name), @added.size) {
    fail line.mistake("no lane above this one is called \"{name}\"")
  }

  @added.get(@position(name, line))
    else fail line.mistake("\"{name}\" means a lane that isn't above this one")
}

// Goes by the first cut that names a lane. If none does, the first of all is the one to refuse.
pub fn Lanes.find_door(self, reference: Reference, line: Line) -> DoorId {
  cuts = reference.cuts
  cut = cuts[cuts.find_where(each => not @index.find(loose_key(each.lane)).is_empty()) else 0]
  lane = @find(cut.lane, line)
  :door(door, _) = lane.places[lane.find_place(cut.place, line)]
    else fail line.mistake("\"{cut.place}\" is a mark, not a door")

  door
}

fn Lanes.position(self, name: Str, line: Line) -> Size {
  found = @index.find(loose_key(name))
  if found.is_empty() { fail line.mistake("no lane is called \"{name}\"") }
  if found.size > 1 {
    choices = found.map(lane => @all_names[lane][0][..]).join(" or ")
    fail line.mistake("\"{name}\" could mean {choices}")
  }

  found[0]
}

fn Lanes.refuse_shared_esc(self, name: Str, line: Line) {
  if @shared_esc.has(name) {
    fail line.mistake("\"{name}\" could mean more than one lane, so write it in full")
  }
}
