// Compares what a clerk gets from the printouts of made-up hillsides with what the brief asks.
import ./clerk { Handout }
import ./district
import ./handwriting
import ./made_up { Visit, World }
import ./outline { Mistake }
import ./passes
import ./rounds

// `meanings` has the doors that each address could mean, with a sign and without. `stops` has the
// first visit to each door.
data Model { meanings: Map<Text, Set<Int>> = Map(), stops: List<Visit> = [] }

fn Model.new(world: World) -> Model {
  var model = Model {}
  for address in world.addresses {
    for between in [" ", " n "] {
      model.meanings.get_or_insert("{address.lane}{between}{address.number}", Set())
        .add(address.door)
    }
  }

  for visit in world.visits {
    if model.stops.all(stop => stop.door != visit.door) { model.stops.push(visit) }
  }

  model
}

// The one door that has this address.
fn Model.door_at(self, address: Str) -> Int? {
  [door] = (try @meanings.get(handwriting.read(address))).keys() else return none
  door
}

fn Model.delivery(self, address: Str) -> Size? {
  door = try @door_at(address)
  @stops.find_where(stop => stop.door == door)
}

fn Model.right_handout(self, bag: [Text]) -> Handout {
  var handout = Handout { to_check: bag.filter(letter => @delivery(letter) is none) }
  deliveries = bag.filter_map(letter => @delivery(letter).map(stop => (stop, copy letter)))
  for (stop, letter) in deliveries.sorted_by(delivery => delivery.0) {
    handout.bundles.get_or_insert(@stops[stop].carrier, []).push(letter)
  }

  handout
}

type SmallRack = Int where 2 <= it <= 9

test "a clerk who follows the printout gets the mail into walking order" (
  seed: u32,
  rack: SmallRack,
) {
  var world = World(seed)
  bag = world.fill_bag()
  model = Model(world)
  if model.stops.is_empty() {
    expect district.compile(world.source) fails Mistake {
      message: "no carrier passes any door",
      ..,
    }

    return
  }

  compiled = district.compile(world.source)
  printout = rounds.printout(compiled) + "\n" + passes.printout(compiled, compiled.plan_for(rack))
  expect clerk.sort_by_hand(printout, bag, address => model.door_at(address))
    == model.right_handout(bag)

  slots = Set.of(clerk.pages(printout).flat_map(page => clerk.slots_on(page)))
  expect slots.size <= rack
}
