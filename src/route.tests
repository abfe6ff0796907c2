fn doors(ids: [Int]) -> List<DoorId> { ids.map(id => DoorId(id)) }

test "a door is served the first time that anyone passes it" {
  var route = Route()
  route.add_round("Marta", doors([3, 1, 2, 2, 1, 3]))
  route.add_round("Bia", [])
  route.add_round("João", doors([5, 1, 4]))

  expect route.stops.map(stop => stop.door) == doors([3, 1, 2, 5, 4])
  expect route.stop_at(DoorId(1)) == 1 and route.carrier_at(1) == "Marta"
  expect route.stop_at(DoorId(4)) == 4 and route.carrier_at(4) == "João"
  expect route.stop_at(DoorId(0)) is none
}
