// Prints each carrier's doors in walking order, and what the file's author should look at again.
import unicode
import ./address { DoorId }
import ./district { District }
import ./layout

pub fn printout(district: District) -> Text {
  var rows = List.filled(district.route.carriers.size, List<List<Text>>())
  for at, stop in district.route.stops {
    rows[stop.carrier].push(["{at + 1}", district.stop_title(at)])
  }

  var text = layout.heading("ROUNDS")
  for carrier, name in district.route.carriers {
    title = "{name}, {rows[carrier].size.with_noun("door")}"
    text += layout.section(title, unicode.format_table(rows[carrier], [:right]))
  }

  found = warnings(district)
  if not found.is_empty() { text += layout.section("Warnings", found.join("\n")) }

  text
}

fn warnings(district: District) -> List<Text> {
  route = district.route
  printed_alike = district.stops_printed_alike()
  var found = List<Text>()
  for id, door in district.map.doors {
    stop = if printed_alike.get(DoorId(id)) is some(at) { ", stop {at + 1}" } else { "" }
    subject = "{district.door_title(DoorId(id))} (line {door.line}{stop})"
    if route.stop_at(DoorId(id)) is none {
      found.push("{subject} is on nobody's walk, so its mail is checked by hand.")
    } else if not district.can_reach(DoorId(id)) {
      found.push("{subject} has no address to itself, so its mail is checked by hand.")
    }
  }

  for overlap in district.overlaps {
    stop = route.stop_at(overlap.door) else panic("an overlap is at a door that's served")
    title = district.stop_title(stop)
    passer = route.carriers[overlap.carrier]
    found.push("{passer} passes {title}, but {route.carrier_at(stop)} serves it.")
  }

  found
}
