// The lemmas that a sheet with the needed rows covers an address, and has all its stops.
part of listing

proof fn more_ways_list_it(ways: [Way], more: [Way], address: Address, district: District) {
  require lists(ways, address, district), every way in ways { more.has(way) }
  claim lists(more, address, district)
}

proof fn needed_ways_cover(rows: [Row], ways: [Way], address: Address, district: District) {
  require lists(ways, address, district)
  require every way in ways {
    (any row in rows { row.key == way.key })
      or (way.key != way.plain and sort_alike(way.key, way.plain, district))
  }

  claim covers(rows, address, district)
}

proof fn cells_have_every_stop(rows: [Row], stops: [Size], address: Address, district: District) {
  require every row in rows { agrees(row, district) }
  require are_stops_in(stops, rows)
  claim if covers(rows, address, district) { has_stops_of(stops, address, district) }

  if covers(rows, address, district) {
    prove every row in rows { has_stops_at(stops, row.key, district) }
    prove every form in address.form.signed_forms() {
      has_stops_at(stops, district.map.reader.key_of(form), district)
    }

    prove every form in address.form.signed_forms() {
      every other in district.map.reader.respellings(form) {
        has_stops_at(stops, district.map.reader.key_of(other), district)
      }
    }
  }
}
