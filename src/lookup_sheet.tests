expect ["1.200", "1300", "999"].sorted_by(number => listing_order(number))
  == ["999", "1.200", "1300"]

expect ["s/n", "10", "8A", "9", "8"].sorted_by(number => listing_order(number))
  == ["8", "8A", "9", "10", "s/n"]

test "any text has a key and a place in a listing" (written: Text) {
  expect listing_order(written).size == spelling.loose_key(written).text().words().count()
}
