import random

fn shuffled_letters(stops: Size, copies: Size) -> List<Letter> {
  var bag = List.filled_by(stops * copies, at => at % stops)
  var rng = random.new(1)
  rng.shuffle(edit bag)
  List.filled_by(bag.size, id => Letter { id, stop: bag[id] })
}

test "two passes through three slots" {
  letters = [5, 0, 3, 0, 4].map(stop => Letter { id: 0, stop })
  sorted = follow(Plan([0, 0, 0, 0, 0, 0], 3), letters)
  expect sorted.pile_sizes == [[3, 2], [2, 1, 2]]
  expect sorted.stack.map(letter => letter.stop) == [0, 0, 3, 4, 5]
}

test "every small rack sorts rounds of every small size" {
  rack = each(2..8)
  round_size = each(1, 7, 100)
  for stops in 0..70 {
    carriers = List<Size?>.filled_by(stops, stop => stop / round_size)
    letters = shuffled_letters(stops, 2)
    expect follow(Plan(carriers, rack), letters).stack == letters.sorted_by(letter => letter.stop)
  }
}
