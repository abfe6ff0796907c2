// The lemma that a sheet with the needed rows covers an address.
part of lookup_sheet

proof fn needed_ways_cover(rows: [Row], ways: [Way], address: Address, district: District) {
  require lists(ways, address)
  require every way in ways {
    (any row in rows { row.key == way.key })
      or (way.key != way.plain and sort_alike(way.key, way.plain, district))
  }

  claim covers(rows, address, district)
}
