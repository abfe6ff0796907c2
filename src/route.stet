// The walking order: every carrier's round, one after another.
import ./address { DoorId }

// `carrier` is a position in the route's `carriers`.
pub data Stop { door: DoorId, carrier: Size }

pub type Route {
  pub readonly carriers: List<Text> = [],
  pub readonly stops: List<Stop> = [],
  positions: Map<DoorId, Size> = Map(),
}
  // No door is served twice, and each carrier's stops are together.
  claim every j in 0..@stops.size {
    every i in 0..j {
      @stops[i].door != @stops[j].door and @stops[i].carrier <= @stops[j].carrier
    }
  }
  claim every stop in @stops { stop.carrier < @carriers.size }
  claim every at, stop in @stops { @positions.get(stop.door) is some(found) and found == at }
  claim every door, at in @positions { at < @stops.size and @stops[at].door == door }

pub fn Route.new() -> Route { Route {} }

// Returns the door's position in `stops`, or none if nobody serves it.
pub fn Route.stop_at(self, door: DoorId) -> Size? {
  claim if result is some(at) {
    at < @stops.size and @stops[at].door == door
  } else {
    every stop in @stops { stop.door != door }
  }

  @positions.get(door)
}

pub fn Route.carrier_at(self, stop: Size) -> Str { @carriers[@stops[stop].carrier] }

// The stops after `carrier` has passed these doors, stopping at each that nobody has stopped at.
spec fn after_passing(stops: [Stop], carrier: Size, passed: [DoorId]) -> [Stop] {
  door = passed.last() else return stops
  before = after_passing(stops, carrier, passed[..passed.size - 1])
  if before.any(stop => stop.door == door) { before } else { before + [Stop { door, carrier }] }
}

// `passed` has the doors that the carrier passes, in order, each as often as it's passed.
pub fn Route.add_round(edit self, name: Str, passed: [DoorId]) {
  claim @carriers.size == (old @carriers).size + 1 and @carriers[(old @carriers).size] == name
  claim @carriers[..(old @carriers).size] == old @carriers
  claim @stops == after_passing(old @stops, (old @carriers).size, passed)

  // No door on the walk is left out.
  claim every door in passed {
    any stop in @stops { stop.door == door }
  }

  carrier = @carriers.size
  @carriers.push(name)
  for done, door in passed {
    invariant @stops == after_passing(old @stops, carrier, passed[..done])

    @pass(Stop { door, carrier })
  }
}

fn Route.pass(edit self, stop: Stop) {
  proved require stop.carrier == @carriers.size - 1

  if @positions.has(stop.door) { return }
  @positions[stop.door] = @stops.size
  @stops.push(stop)
}
