// Finds the doors that a letter could be for, by its addressee and its address together.
import ./census { Census, Resident }
import ./directory { Address, Directory, DoorId, could_mean, means_only }
import ./notices { Name }

// The door counts for a letter with this address key and name key: it's at that address and the
// addressee lives there, or a door at that address forwards their mail to it.
pub spec fn counts(
  key: Text,
  name: Text,
  door: DoorId,
  addresses: [Address],
  census: Census,
) -> Bool {
  (any resident in census.residents {
    resident.name.key == name and resident.door == door and could_mean(key, door, addresses)
  })
    or any forward in census.forwards {
      forward.name.key == name and forward.to == door and could_mean(key, forward.from, addresses)
    }
}

// The letter is for this door. It's the only one that counts, or none does and the address is its
// own.
pub spec fn is_for(
  key: Text,
  name: Text,
  door: DoorId,
  addresses: [Address],
  census: Census,
) -> Bool {
  (every other: DoorId {
    other == door or not counts(key, name, other, addresses, census)
  }) and (counts(key, name, door, addresses, census) or means_only(key, door, addresses))
}

// The doors that count at one address, for each name that has any. They're in the file's order.
pub type DoorsByName = Map<Text, List<DoorId>>

// Mail for `name` that's addressed to `from` may be for `to`, which is the same door for a
// resident.
data Lead { name: Text, from: DoorId, to: DoorId }

// Works out the doors that count, by the key of each address at which any do. A whole lane may
// share "s/n", so it would be too slow to go through an address's doors for each letter.
pub fn index(directory: Directory, census: Census) -> Map<Text, DoorsByName> {
  leads = leads_of(census).group_by(lead => lead.from)
  var by_address = Map<Text, DoorsByName>()
  for key, doors in directory.doors_by_key {
    here = doors.flat_map(door => leads.get(door) else [])
    if not here.is_empty() { by_address[key] = doors_by_name(here) }
  }

  by_address
}

fn leads_of(census: Census) -> List<Lead> {
  census.residents.map(each => Lead { name: each.name.key, from: each.door, to: each.door })
    + census.forwards.map(each => Lead { name: each.name.key, from: each.from, to: each.to })
}

fn doors_by_name(leads: [Lead]) -> DoorsByName {
  var by_name = Map<Text, List<DoorId>>()
  for name, group in leads.group_by(lead => lead.name) {
    by_name[name] = in_file_order(group.map(lead => lead.to))
  }

  by_name
}

// Has each of these doors once.
fn in_file_order(doors: [DoorId]) -> List<DoorId> {
  var distinct = Set.of(doors).keys()
  distinct.sort()
  distinct
}

// The doors that some letter is for because of its addressee.
pub fn doors_reached(by_address: Map<Text, DoorsByName>) -> Set<DoorId> {
  var reached = Set<DoorId>()
  for _, by_name in by_address {
    for _, doors in by_name {
      if doors.size == 1 { reached.add(doors[0]) }
    }
  }

  reached
}

// One of a door's addresses, and a resident whose mail to that address is for the door.
pub data NamedAddress { address: Text, name: Name }

// For each door that has no address in `own`, finds the first address at which a resident tells it
// apart, and the first resident who does. A door that nobody tells apart is left out.
pub fn named_addresses(
  by_address: Map<Text, DoorsByName>,
  addresses: [Address],
  census: Census,
  own: Map<DoorId, Text>,
) -> Map<DoorId, NamedAddress> {
  households = census.residents.group_by(resident => resident.door)
  var named = Map<DoorId, NamedAddress>()
  for address in addresses {
    if own.has(address.door) or named.has(address.door) { continue }
    household = households.get(address.door) else continue
    if tell_apart(by_address, address, household) is some(found) { named[address.door] = found }
  }

  named
}

fn tell_apart(
  by_address: Map<Text, DoorsByName>,
  address: Address,
  household: [Resident],
) -> NamedAddress? {
  for form in address.forms() {
    by_name = by_address[form.key()]
    if household.first_where(resident => by_name[resident.name.key].size == 1) is some(resident) {
      return NamedAddress { address: form.written(), name: resident.name }
    }
  }

  none
}
