import ./district { District, compile }

// Each row is a door, with its lane's nicknames and its numbers. Each has a lane to itself.
fn district_of(rows: [(Str, Str)]) -> District {
  lanes = List.filled_by(rows.size, at => "lane L{at} = {rows[at].0}\n left {rows[at].1}\n")
  compile("{lanes.join("")}carrier M\n up L0")
}

fn District.look_up(self, written: Str) -> Reading { @directory.read(@map.reader.key(written)) }

test "a door is found under each of its addresses, however they're written" {
  district = district_of([("Escadão = Rua Um", "8A"), ("Rua Um", "8")])
  written = each("escadao 8-a", "R. Um, nº 8 A", "RUA UM N.º 08A")
  expect district.look_up(written) == :door(DoorId(0))
}

test "nº can come after a word in the number" {
  district = district_of([("Vila", "casa 2"), ("Vila", "casa 7"), ("Vila", "casa n. 7")])
  expect district.look_up("Vila, casa nº 2") == :door(DoorId(0))
  expect district.look_up("Vila, casa nº 7") == :ambiguous([DoorId(1), DoorId(2)])
}

test "nothing is guessed from a near miss" {
  district = district_of([("Rua Um", "8A"), ("Rua N", "5")])
  written = each("Rua Um 8", "Rua Um", "Um 8A", "Rua Un 8A", "Rua Um 8A fundos", "Rua 5", "")
  expect district.look_up(written) is :unknown
}

test "an address of two doors is ambiguous, but one door's that's listed twice isn't" {
  district = district_of([("Beco", "1"), ("Bc.", "1"), ("Beco = Bc.", "2")])
  expect district.look_up("Beco 1") == :ambiguous([DoorId(0), DoorId(1)])
  expect district.look_up("Beco 2") == :door(DoorId(2))
}

test "an address that splits into a lane and a number in two ways is ambiguous" {
  district = district_of([("Beco da Paz", "2-3"), ("Beco da Paz 2", "3")])
  expect district.look_up("Beco da Paz 2 3") == :ambiguous([DoorId(0), DoorId(1)])
}
