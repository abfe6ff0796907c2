// Who lives at each door, and whose mail each door forwards.
import ./address { DoorId }
import ./hillside { Hillside }
import ./people { Name, NameKey }

pub data Resident { name: Name, door: DoorId }
pub data Forward { name: Name, from: DoorId, to: DoorId }

// `residents` is in the order of the file, and has each name once for a door, as it's first
// written.
pub type Census {
  pub readonly residents: List<Resident> = [],
  pub readonly forwards: List<Forward> = [],
  positions: Map<(DoorId, NameKey), Size> = Map(),
}
  claim every (_, name), at in @positions {
    at < @residents.size and @residents[at].name.key == name
  }

// A forward can lead anywhere in the file, so it's only followed once there's a whole map.
pub fn Census.new(map: Hillside) -> Census {
  departures = Set.of(
    map.notices
      .filter(notice => notice.moved_to is not none)
      .flat_map(notice => notice.names.map(name => (notice.door, copy name.key)))
  )

  var census = Census {}
  for notice in map.notices {
    for name in notice.names {
      if notice.moved_to is some(reference) {
        door = map.lanes.find_door(reference, notice.line)
        if departures.has((door, name.key)) {
          fail notice.line.mistake("{map.door(door).main_address} forwards {name.written} too")
        }

        census.forwards.push(Forward { name, from: notice.door, to: door })
        census.add_resident(name, door)
      } else {
        census.add_resident(name, notice.door)
      }
    }
  }

  census
}

// How the file first writes this name, for any of these doors. It has to be a resident's at each.
pub fn Census.written_name(self, name: NameKey, doors: [DoorId]) -> Name {
  claim result.key == name

  first = doors.map(door => @positions[(door, copy name)]).min() else panic("there is a door")
  @residents[first].name
}

fn Census.add_resident(edit self, name: Name, door: DoorId) {
  if @positions.has((door, name.key)) { return }

  @positions[(door, name.key)] = @residents.size
  @residents.push(Resident { name, door })
}
