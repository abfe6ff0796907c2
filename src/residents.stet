// Prints everyone's door and stop, so that a letter that's checked by hand can find its place.
import unicode
import ./district { District }
import ./layout

pub fn printout(district: District) -> Text {
  route = district.route
  in_order = district.census.residents.sorted_by(
    resident => (
      Str(resident.name.key),
      route.stop_at(resident.door) else route.stops.size + Int(resident.door),
    )
  )

  var rows = List<List<Text>>()
  for resident in in_order {
    whereabouts = if route.stop_at(resident.door) is some(at) {
      "stop {at + 1}, {route.carrier_at(at)}"
    } else {
      "on nobody's walk"
    }

    rows.push([resident.name.written, district.door_title(resident.door), whereabouts])
  }

  "{layout.heading("RESIDENTS")}\n{unicode.format_table(rows, [])}"
}
