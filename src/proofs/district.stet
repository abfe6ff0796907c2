// Lemmas on which doors a letter can reach, and on names that nobody has.
part of district

proof fn an_unknown_name_changes_nothing(district: District, key: AddressKey, name: NameKey) {
  require not (district.doors_by_addressee.has(key) and district.doors_by_addressee[key].has(name))
  claim district.stop_for(key, name) == district.stop_for(key)

  prove every door: DoorId {
    not counts(key, name, door, district) and not counts(key, "", door, district)
  }

  prove every door: DoorId {
    is_for(key, name, door, district) == is_for(key, "", door, district)
  }
}

proof fn reached_by_name(district: District, door: DoorId) {
  require district.reached_by_name.has(door)
  claim any key: AddressKey, name: NameKey { is_for(key, name, door, district) }

  prove every key, by_name in district.doors_by_addressee {
    every name, doors in by_name {
      if doors.size == 1 { is_for(key, name, doors[0], district) }
    }
  }
}

proof fn reached_somehow(district: District, key: AddressKey, name: NameKey, door: DoorId) {
  require is_for(key, name, door, district)
  claim district.own_addresses.has(door) or district.reached_by_name.has(door)

  if counts(key, name, door, district) {
    spec doors = district.doors_by_addressee[key][name]
    prove every other in doors { counts(key, name, other, district) }
    prove doors[0] == door and doors[doors.size - 1] == door
  }
}
