// Finds every door that a written address could mean.
import ./spelling

pub type DoorId = distinct Int

// One way to address a door. A door may have many, and several doors may share one.
pub data Address { lane: Text, number: Text, door: DoorId }

pub type Reading = door(DoorId) | ambiguous(List<DoorId>) | unknown

pub fn Address.written(self) -> Text { "{@lane} {@number}" }

// The key covers the lane and the number together, because an envelope needn't show where one ends.
// "Rua 1 2 3" could be door 2-3 of Rua 1, or door 3 of Rua 1-2, and those have to collide.
data Entry { key: Text, door: DoorId }

fn Address.entries(self) -> List<Entry> {
  [
    Entry { key: spelling.key(@written()), door: @door },
    Entry { key: spelling.key("{@lane} nº {@number}"), door: @door },
  ]
}

// `doors` has just the doors that are entered under `key`, each of them once.
spec fn are_the_doors_of(doors: [DoorId], key: Text, entries: [Entry]) -> Bool {
  (every entry in entries { entry.key != key or doors.has(entry.door) })
    and (every door in doors {
      any entry in entries { entry.key == key and entry.door == door }
    })
    and every j in 0..doors.size {
      every i in 0..j { doors[i] != doors[j] }
    }
}

pub type Directory { entries: List<Entry> = [], doors_by_key: Map<Text, List<DoorId>> = Map() }
  claim every entry in @entries { @doors_by_key.has(entry.key) }
  claim every key, doors in @doors_by_key {
    doors.size > 0 and are_the_doors_of(doors, key, @entries)
  }

pub fn Directory.new(addresses: [Address]) -> Directory {
  indexed(addresses.flat_map(address => address.entries()))
}

fn indexed(entries: [Entry]) -> Directory {
  claim result.entries == entries

  var directory = Directory {}
  for entry in entries { directory.add(entry) }

  directory
}

fn Directory.add(edit self, entry: Entry) {
  claim @entries == old @entries + [entry]

  edit doors = @doors_by_key.get_or_insert(entry.key, [])
  if not doors.has(entry.door) { doors.push(entry.door) }
  @entries.push(entry)
}

pub fn Directory.read(self, written: Str) -> Reading {
  spec key = spelling.key(written)

  // A door is only named if the address is one of its own, and is no other door's.
  claim if result is :door(door) { are_the_doors_of([door], key, @entries) }

  // Nothing is sent to be checked without a reason.
  claim if result is :ambiguous(doors) { doors.size > 1 and are_the_doors_of(doors, key, @entries) }
  claim if result is :unknown {
    every entry in @entries { entry.key != key }
  }

  doors = @doors_by_key.get(spelling.key(written)) else return :unknown
  if doors.size == 1 { :door(doors[0]) } else { :ambiguous(doors) }
}
