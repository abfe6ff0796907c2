// The lemmas that a sheet with the needed rows covers an address, and has all its stops.
part of lookup_sheet

proof fn needed_ways_cover(rows: [Row], ways: [Way], address: Address, district: District) {
  require lists(ways, address, district)
  require every way in ways {
    (any row in rows { row.key == way.key })
      or (way.key != way.plain and sort_alike(way.key, way.plain, district))
  }

  claim covers(rows, address, district)
}

proof fn cells_have_every_stop(rows: [Row], stops: [Size], address: Address, district: District) {
  require every row in rows { agrees(row, district) }
  require are_stops_in(stops, rows)
  claim if covers(rows, address, district) { has_stops_of(stops, address, district) }
}
