// The lemmas that a sheet with the needed rows covers an address, and has all its stops.
part of listing

proof fn needed_ways_cover(rows: [Row], ways: [Way], address: Address, district: District) {
  require has_all_ways(ways, address.form, district)
  require every way in ways { has_row(rows, way.key) }
  claim covers(rows, address, district)
}

proof fn cells_have_every_stop(rows: [Row], stops: [Size], address: Address, district: District) {
  require every row in rows { agrees(row, district) }
  require are_stops_in(stops, rows)
  claim if covers(rows, address, district) { has_stops_of(stops, address, district) }

  if covers(rows, address, district) {
    prove every row in rows { has_stops_at(stops, row.key, district) }
    prove every form in address.form.signed_forms() {
      has_stops_at(stops, district.map.reader.key_of(form), district)
    }

    prove every form in address.form.signed_forms() {
      every other in district.map.reader.respellings(form) {
        has_stops_at(stops, district.map.reader.key_of(other), district)
      }
    }
  }
}
