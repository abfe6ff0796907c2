// Finds the doors that a letter could be for, by its addressee and its address together.
part proofs/addressees

import ./address { Address, DoorId }
import ./census { Census, Resident }
import ./directory { Directory, could_mean, means_only, shows }
import ./hillside { Hillside }
import ./people { Name, NameKey }
import ./reader { AddressKey }

// The door counts for a letter with this address key and name key: it's at that address and the
// addressee lives there, or a door at that address forwards their mail to it.
pub spec fn counts(
  key: AddressKey,
  name: NameKey,
  door: DoorId,
  map: Hillside,
  census: Census,
) -> Bool {
  (any resident in census.residents {
    resident.name.key == name and resident.door == door and could_mean(key, door, map)
  })
    or any forward in census.forwards {
      forward.name.key == name and forward.to == door and could_mean(key, forward.from, map)
    }
}

// The letter is for this door. It's the only one that counts, or none does and the address is its
// own.
pub spec fn is_for(
  key: AddressKey,
  name: NameKey,
  door: DoorId,
  map: Hillside,
  census: Census,
) -> Bool {
  (every other: DoorId { other == door or not counts(key, name, other, map, census) })
    and (counts(key, name, door, map, census) or means_only(key, door, map))
}

// The doors that count at one address, for each name that has any. They're in the file's order.
pub type DoorsByName = Map<NameKey, List<DoorId>>

// Each door is there once, in the order of the file.
pub spec fn are_in_order(doors: [DoorId]) -> Bool {
  every j in 0..doors.size {
    every i in 0..j { doors[i] < doors[j] }
  }
}

// `by_name` has just the doors that count at the address with this key.
spec fn are_counted(by_name: DoorsByName, key: AddressKey, map: Hillside, census: Census) -> Bool {
  (every _, doors in by_name { doors.size > 0 and are_in_order(doors) })
    and every name: NameKey, door: DoorId {
      counts(key, name, door, map, census) == (by_name.has(name) and by_name[name].has(door))
    }
}

pub spec fn is_index(
  by_address: Map<AddressKey, DoorsByName>,
  map: Hillside,
  census: Census,
) -> Bool {
  (every key, by_name in by_address { are_counted(by_name, key, map, census) })
    and every key: AddressKey, name: NameKey, door: DoorId {
      by_address.has(key) or not counts(key, name, door, map, census)
    }
}

// Mail for `name` that's addressed to `from` may be for `to`. For a resident, they're one door.
data Lead { name: NameKey, from: DoorId, to: DoorId }

// Works out the doors that count, by the key of each address at which any do. A whole lane may
// share "s/n", so it would be too slow to go through an address's doors for each letter.
pub fn index(directory: Directory, census: Census) -> Map<AddressKey, DoorsByName> {
  claim is_index(result, directory.map, census)

  leads = leads_of(census)
  by_door = leads.group_by(lead => lead.from)
  var by_address = Map<AddressKey, DoorsByName>()
  for key, doors in directory.doors_by_key {
    invariant every done, by_name in by_address {
      are_counted(by_name, done, directory.map, census)
    }

    invariant every other: AddressKey, name: NameKey, door: DoorId {
      _rest.has(other)
        or by_address.has(other)
        or not counts(other, name, door, directory.map, census)
    }

    here = leads_from(doors, by_door, proof_only(leads))
    proof leads_are_what_counts(key, doors, leads, here, directory.map, census)
    if not here.is_empty() { by_address[key] = doors_by_name(here) }
  }

  by_address
}

spec fn are_leads_of(leads: [Lead], census: Census) -> Bool {
  (every each in census.residents {
    any lead in leads {
      lead.name == each.name.key and lead.from == each.door and lead.to == each.door
    }
  })
    and (every each in census.forwards {
      any lead in leads {
        lead.name == each.name.key and lead.from == each.from and lead.to == each.to
      }
    })
    and every lead in leads {
      (any each in census.residents {
        lead.name == each.name.key and lead.from == each.door and lead.to == each.door
      })
        or any each in census.forwards {
          lead.name == each.name.key and lead.from == each.from and lead.to == each.to
        }
    }
}

fn leads_of(census: Census) -> List<Lead> {
  claim are_leads_of(result, census)

  census.residents.map(each => Lead { name: each.name.key, from: each.door, to: each.door })
    + census.forwards.map(each => Lead { name: each.name.key, from: each.from, to: each.to })
}

fn leads_from(
  doors: [DoorId],
  by_door: Map<DoorId, List<Lead>>,
  all: ProofOnly<List<Lead>>,
) -> List<Lead> {
  proved require every lead in all { by_door.has(lead.from) }
  proved require every door, group in by_door { group == all.filter(lead => lead.from == door) }
  claim every lead: Lead { result.has(lead) == (all.has(lead) and doors.has(lead.from)) }

  var here = List<Lead>()
  for door in doors {
    if by_door.get(door) is some(group) { here.extend(group) }
  }

  here
}

fn doors_by_name(leads: [Lead]) -> DoorsByName {
  claim every _, doors in result { doors.size > 0 and are_in_order(doors) }
  claim every name: NameKey, door: DoorId {
    (result.has(name) and result[name].has(door))
      == any lead in leads { lead.name == name and lead.to == door }
  }

  var by_name = Map<NameKey, List<DoorId>>()
  groups = leads.group_by(lead => lead.name)
  for name, group in groups {
    invariant every _, doors in by_name { doors.size > 0 and are_in_order(doors) }
    invariant every done, doors in by_name {
      every door in doors {
        any lead in leads { lead.name == done and lead.to == door }
      }
    }

    invariant every lead in leads {
      _rest.has(lead.name) or (by_name.has(lead.name) and by_name[lead.name].has(lead.to))
    }

    prove group == leads.filter(lead => lead.name == name)
    by_name[name] = in_file_order(group.map(lead => lead.to))
  }

  by_name
}

fn in_file_order(doors: [DoorId]) -> List<DoorId> {
  claim are_in_order(result) and every door: DoorId { result.has(door) == doors.has(door) }

  var distinct = Set.of(doors).keys()
  distinct.sort()
  distinct
}

// The doors that are the only one to count for some address and name.
pub spec fn are_reached(reached: Set<DoorId>, by_address: Map<AddressKey, DoorsByName>) -> Bool {
  (every _, by_name in by_address {
    every _, doors in by_name { doors.size != 1 or reached.has(doors[0]) }
  }) and every door in reached { is_reached(door, by_address) }
}

spec fn is_reached(door: DoorId, by_address: Map<AddressKey, DoorsByName>) -> Bool {
  any _, by_name in by_address {
    any _, doors in by_name { doors.size == 1 and doors[0] == door }
  }
}

pub fn doors_reached(by_address: Map<AddressKey, DoorsByName>) -> Set<DoorId> {
  claim are_reached(result, by_address)

  var reached = Set<DoorId>()
  for _, by_name in by_address {
    invariant every door in reached { is_reached(door, by_address) }
    invariant every key, done in by_address {
      _rest.has(key) or every _, doors in done { doors.size != 1 or reached.has(doors[0]) }
    }

    reached.extend(sole_doors(by_name))
  }

  reached
}

fn sole_doors(by_name: DoorsByName) -> List<DoorId> {
  claim every _, doors in by_name { doors.size != 1 or result.has(doors[0]) }
  claim every door in result {
    any _, doors in by_name { doors.size == 1 and doors[0] == door }
  }

  by_name.filter_map((_, doors) => if doors.size == 1 { doors[0] } else { none })
}

// One of a door's addresses, and a resident whose mail to that address is for the door.
pub data NamedAddress { address: Text, name: Name }

// A letter with a door's named address on it is for that door, and for no other.
pub spec fn tell_apart(named: Map<DoorId, NamedAddress>, map: Hillside, census: Census) -> Bool {
  every door, each in named {
    is_for(map.reader.key(each.address), each.name.key, door, map, census)
  }
}

// For each door that has no address in `own`, finds the first address at which a resident tells it
// apart, and the first resident who does. A door that nobody tells apart is left out.
pub fn named_addresses(
  by_address: Map<AddressKey, DoorsByName>,
  map: Hillside,
  census: Census,
  own: Map<DoorId, Text>,
) -> Map<DoorId, NamedAddress> {
  proved require is_index(by_address, map, census)
  claim tell_apart(result, map, census)

  households = census.residents.group_by(resident => resident.door)
  var named = Map<DoorId, NamedAddress>()
  for address in map.addresses {
    invariant tell_apart(named, map, census)

    if own.has(address.door) or named.has(address.door) { continue }
    household = households.get(address.door) else continue
    if name_at(by_address, address, household, map) is some(found) {
      spec key = map.reader.key(found.address)
      prove any resident in census.residents {
        resident.door == address.door and resident.name.key == found.name.key
      }

      prove counts(key, found.name.key, address.door, map, census)
      prove is_for(key, found.name.key, address.door, map, census)
      named[address.door] = found
    }
  }

  named
}

fn name_at(
  by_address: Map<AddressKey, DoorsByName>,
  address: Address,
  household: [Resident],
  map: Hillside,
) -> NamedAddress? {
  claim if result is some(found) {
    spec key = map.reader.key(found.address)
    shows(key, address, map)
      and (any resident in household { resident.name.key == found.name.key })
      and by_address.has(key)
      and by_address[key].has(found.name.key)
      and by_address[key][found.name.key].size == 1
  }

  for form in map.reader.forms(address.form) {
    by_name = by_address[map.reader.key_of(form)]
    if household.first_where(resident => by_name[resident.name.key].size == 1) is some(resident) {
      return NamedAddress { address: form.written(), name: resident.name }
    }
  }

  none
}
