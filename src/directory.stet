// Finds every door that a written address could mean.
import ./address { Address, DoorId }
import ./hillside { Hillside }
import ./reader { AddressKey }

pub type Reading = door(DoorId) | ambiguous([DoorId]) | unknown

// Whether an envelope with this key shows the address, with nº or without.
pub spec fn shows(key: AddressKey, address: Address, map: Hillside) -> Bool {
  any form in map.reader.forms(address.form) { key == map.reader.key_of(form) }
}

// An envelope with this key shows one of the door's addresses.
pub spec fn could_mean(key: AddressKey, door: DoorId, map: Hillside) -> Bool {
  any address in map.addresses { shows(key, address, map) and address.door == door }
}

spec fn are_distinct(doors: [DoorId]) -> Bool {
  every j in 0..doors.size {
    every i in 0..j { doors[i] != doors[j] }
  }
}

// `doors` has just the doors that an envelope with this key could mean, each of them once.
spec fn are_the_doors_of(doors: [DoorId], key: AddressKey, map: Hillside) -> Bool {
  (every address in map.addresses { not shows(key, address, map) or doors.has(address.door) })
    and (every door in doors { could_mean(key, door, map) })
    and are_distinct(doors)
}

// An envelope with this key shows one of the door's addresses, and none of any other door's.
pub spec fn means_only(key: AddressKey, door: DoorId, map: Hillside) -> Bool {
  (any address in map.addresses { shows(key, address, map) })
    and every address in map.addresses { not shows(key, address, map) or address.door == door }
}

pub type Directory {
  pub readonly map: ProofOnly<Hillside>,
  pub readonly doors_by_key: Map<AddressKey, List<DoorId>>,
}
  claim every address in @map.addresses {
    every form in @map.reader.forms(address.form) { @doors_by_key.has(@map.reader.key_of(form)) }
  }
  claim every key, doors in @doors_by_key { doors.size > 0 and are_the_doors_of(doors, key, @map) }

pub fn Directory.new(map: Hillside) -> Directory {
  // No address is dropped, so an ambiguous one can't look certain.
  claim identical(result.map, map)

  var doors_by_key = Map<AddressKey, List<DoorId>>()
  for done, address in map.addresses {
    invariant every earlier in map.addresses[..done] {
      every form in map.reader.forms(earlier.form) {
        doors_by_key.has(map.reader.key_of(form))
          and doors_by_key[map.reader.key_of(form)].has(earlier.door)
      }
    }

    invariant every key, doors in doors_by_key {
      doors.size > 0 and are_distinct(doors) and every door in doors { could_mean(key, door, map) }
    }

    keys = map.reader.forms(address.form).map(form => map.reader.key_of(form))
    file_under(edit doors_by_key, keys, address.door)
  }

  Directory { map: proof_only(map), doors_by_key }
}

spec fn with_door(doors: [DoorId], door: DoorId) -> [DoorId] {
  if doors.has(door) { doors } else { doors + [door] }
}

fn file_under(edit doors_by_key: Map<AddressKey, List<DoorId>>, keys: [AddressKey], door: DoorId) {
  spec before = old doors_by_key
  claim every key: AddressKey { doors_by_key.has(key) == (before.has(key) or keys.has(key)) }
  claim every key, doors in doors_by_key {
    doors == if keys.has(key) { with_door(before.get(key) else [], door) } else { before[key] }
  }

  for done, next in keys {
    invariant every key: AddressKey {
      doors_by_key.has(key) == (before.has(key) or keys[..done].has(key))
    }

    invariant every key, doors in doors_by_key {
      doors
        == if keys[..done].has(key) {
          with_door(before.get(key) else [], door)
        } else {
          before[key]
        }
    }

    doors_by_key.get_or_insert(next, []).push_unique(door)
  }
}

pub fn Directory.read(self, key: AddressKey) -> Reading {
  from self

  // A door is named just when the address is one of its own, and is no other door's.
  claim every door: DoorId { (result == :door(door)) == means_only(key, door, @map) }

  // Nothing is sent to be checked without a reason.
  claim if result is :ambiguous(doors) { doors.size > 1 and are_the_doors_of(doors, key, @map) }

  claim if result is :unknown {
    every address in @map.addresses { not shows(key, address, @map) }
  }

  doors = @doors_by_key.get(key) else return :unknown
  if doors.size == 1 { :door(doors[0]) } else { :ambiguous(doors) }
}

// `own` has an address that means only that door, for every door that has any.
pub spec fn are_own_addresses(own: Map<DoorId, Text>, map: Hillside) -> Bool {
  (every door, written in own { means_only(map.reader.key(written), door, map) })
    and every key: AddressKey, door: DoorId { not means_only(key, door, map) or own.has(door) }
}

// Returns the first address that each door has to itself. A door that has none is left out.
pub fn Directory.own_addresses(self, map: Hillside) -> Map<DoorId, Text> {
  proved require identical(map, @map)
  claim are_own_addresses(result, map)

  reader = map.reader
  var own = Map<DoorId, Text>()
  for done, address in map.addresses {
    invariant every door, written in own { means_only(reader.key(written), door, map) }
    invariant every earlier in map.addresses[..done] {
      own.has(earlier.door) or every form in reader.forms(earlier.form) {
        not means_only(reader.key_of(form), earlier.door, map)
      }
    }

    if own.has(address.door) { continue }
    forms = reader.forms(address.form)
    if forms.first_where(form => @read(reader.key_of(form)) == :door(address.door)) is some(form) {
      own[address.door] = form.written()
    }
  }

  own
}
