// Finds every door that a written address could mean.
import ./reader { Reader, with_signs }

pub type DoorId = distinct Int

// One way to address a door. A door may have many, and several doors may share one. All the
// addresses on a map have the same reader.
pub data Address { lane: Text, number: Text, door: DoorId, reader: Frozen<Reader> }

pub spec fn are_read_by(addresses: [Address], reader: Frozen<Reader>) -> Bool {
  every address in addresses { identical(address.reader, reader) }
}

pub type Reading = door(DoorId) | ambiguous([DoorId]) | unknown

pub fn Address.written(self) -> Text { "{@lane} {@number}" }

// The address as the map has it, and then with nº wherever a sender might add one to its number.
pub fn Address.signed_forms(self) -> List<Address> {
  claim result.size > 0 and identical(result[0], self) and are_read_by(result, @reader)

  [self] + with_signs(@number).map(number => Address { ..self, number })
}

// Other spellings of this form, where the map has an address that's told from it by such a
// spelling.
pub fn Address.respellings(self) -> List<Address> {
  claim are_read_by(result, @reader)

  @reader.respellings(@lane, @number).map(((lane, number)) => Address { ..self, lane, number })
}

// An envelope shows this address just when it has the key of one of these.
pub fn Address.forms(self) -> List<Address> {
  claim result.size > 0 and identical(result[0], self) and are_read_by(result, @reader)
  claim identical(result, @signed_forms() + @signed_forms().flat_map(form => form.respellings()))

  signed = @signed_forms()
  respelled = signed.flat_map(form => form.respellings())
  signed + respelled
}

// The key covers the lane and the number together, because an envelope needn't show where one ends.
// "Rua 1 2 3" could be door 2-3 of Rua 1, or door 3 of Rua 1-2, and those have to collide.
pub fn Address.key(self) -> Text { @reader.key(@written()) }

// The keys of the lanes' names that an envelope with this form may begin with.
pub fn Address.beginnings(self) -> List<Text> { @reader.beginnings(@written()) }

// Whether an envelope with this key shows the address, with nº or without.
pub spec fn shows(key: Text, address: Address) -> Bool {
  any form in address.forms() { key == form.key() }
}

// An envelope with this key shows one of the door's addresses.
pub spec fn could_mean(key: Text, door: DoorId, addresses: [Address]) -> Bool {
  any address in addresses { shows(key, address) and address.door == door }
}

// `doors` has just the doors that an envelope with this key could mean, each of them once.
spec fn are_the_doors_of(doors: [DoorId], key: Text, addresses: [Address]) -> Bool {
  (every address in addresses { not shows(key, address) or doors.has(address.door) })
    and (every door in doors { could_mean(key, door, addresses) })
    and every j in 0..doors.size {
      every i in 0..j { doors[i] != doors[j] }
    }
}

// An envelope with this key shows one of the door's addresses, and none of any other door's.
pub spec fn means_only(key: Text, door: DoorId, addresses: [Address]) -> Bool {
  (any address in addresses { shows(key, address) })
    and every address in addresses { not shows(key, address) or address.door == door }
}

pub type Directory {
  pub readonly addresses: ProofOnly<List<Address>> = proof_only([]),
  pub readonly doors_by_key: Map<Text, List<DoorId>> = Map(),
}
  claim every address in @addresses {
    every form in address.forms() { @doors_by_key.has(form.key()) }
  }
  claim every key, doors in @doors_by_key {
    doors.size > 0 and are_the_doors_of(doors, key, @addresses)
  }

pub fn Directory.new(addresses: [Address]) -> Directory {
  // No address is dropped, so an ambiguous one can't look certain.
  claim identical(result.addresses, addresses)

  var directory = Directory {}
  for address in addresses { directory.add(address) }

  directory
}

fn Directory.add(edit self, address: Address) {
  claim identical(@addresses, old @addresses + [address])

  file_under(edit @doors_by_key, address.forms().map(form => form.key()), address.door)
  @addresses = proof_only(@addresses + [address])
}

spec fn with_door(doors: [DoorId], door: DoorId) -> [DoorId] {
  if doors.has(door) { doors } else { doors + [door] }
}

fn file_under(edit doors_by_key: Map<Text, List<DoorId>>, keys: [Text], door: DoorId) {
  spec before = old doors_by_key
  claim every key: Text { doors_by_key.has(key) == (before.has(key) or keys.has(key)) }
  claim every key, doors in doors_by_key {
    doors == if keys.has(key) { with_door(before.get(key) else [], door) } else { before[key] }
  }

  for done, next in keys {
    invariant every key: Text {
      doors_by_key.has(key) == (before.has(key) or keys[..done].has(key))
    }

    invariant every key, doors in doors_by_key {
      doors
        == if keys[..done].has(key) {
          with_door(before.get(key) else [], door)
        } else {
          before[key]
        }
    }

    doors_by_key.get_or_insert(next, []).push_unique(door)
  }
}

pub fn Directory.read(self, key: Str) -> Reading {
  from self

  // A door is named just when the address is one of its own, and is no other door's.
  claim every door: DoorId { (result == :door(door)) == means_only(key, door, @addresses) }

  // Nothing is sent to be checked without a reason.
  claim if result is :ambiguous(doors) {
    doors.size > 1 and are_the_doors_of(doors, key, @addresses)
  }

  claim if result is :unknown {
    every address in @addresses { not shows(key, address) }
  }

  doors = @doors_by_key.get(key) else return :unknown
  if doors.size == 1 { :door(doors[0]) } else { :ambiguous(doors) }
}

// Like `read`, for a caller that needs no reason when there isn't just one door.
pub fn Directory.only_door(self, key: Str) -> DoorId? {
  claim every door: DoorId { (result == door) == means_only(key, door, @addresses) }

  doors = try @doors_by_key.get(key)
  if doors.size == 1 { doors[0] } else { none }
}

// `own` has an address that means only that door, for every door that has any.
pub spec fn are_own_addresses(
  own: Map<DoorId, Text>,
  addresses: [Address],
  reader: Frozen<Reader>,
) -> Bool {
  (every door, written in own { means_only(reader.key(written), door, addresses) })
    and every key: Text, door: DoorId { not means_only(key, door, addresses) or own.has(door) }
}

// Returns the first address that each door has to itself. A door that has none is left out.
pub fn Directory.own_addresses(
  self,
  addresses: [Address],
  reader: ProofOnly<Frozen<Reader>>,
) -> Map<DoorId, Text> {
  proved require identical(addresses, @addresses) and are_read_by(addresses, reader)
  claim are_own_addresses(result, addresses, reader)

  var own = Map<DoorId, Text>()
  for done, address in addresses {
    invariant every door, written in own { means_only(reader.key(written), door, addresses) }
    invariant every earlier in addresses[..done] {
      own.has(earlier.door)
        or every form in earlier.forms() { not means_only(form.key(), earlier.door, addresses) }
    }

    if own.has(address.door) { continue }
    forms = address.forms()
    if forms.first_where(form => @only_door(form.key()) == address.door) is some(form) {
      own[address.door] = form.written()
    }
  }

  own
}
