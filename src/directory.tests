import ./spelling

fn directory_of(rows: [(Str, Str, Int)]) -> Directory {
  reader = Frozen.of(Reader())
  Directory(rows.map(((lane, number, door)) => Address {
    lane,
    number,
    door: DoorId(door),
    reader,
  }))
}

fn Directory.look_up(self, written: Str) -> Reading { @read(spelling.key(written)) }

test "a door is found under each of its addresses, however they're written" {
  directory = directory_of([("Escadão", "8A", 0), ("Rua Um", "8A", 0), ("Rua Um", "8", 1)])
  written = each("escadao 8-a", "R. Um, nº 8 A", "RUA UM N.º 08A")
  expect directory.look_up(written) == :door(DoorId(0))
}

test "nº can come after a word in the number" {
  directory = directory_of([("Vila", "casa 2", 0), ("Vila", "casa 7", 1), ("Vila", "casa n. 7", 2)])
  expect directory.look_up("Vila, casa nº 2") == :door(DoorId(0))
  expect directory.look_up("Vila, casa nº 7") == :ambiguous([DoorId(1), DoorId(2)])
}

test "nothing is guessed from a near miss" {
  directory = directory_of([("Rua Um", "8A", 0), ("Rua N", "5", 1)])
  written = each("Rua Um 8", "Rua Um", "Um 8A", "Rua Un 8A", "Rua Um 8A fundos", "Rua 5", "")
  expect directory.look_up(written) is :unknown
}

test "an address of two doors is ambiguous, but one door's that's listed twice isn't" {
  directory = directory_of([("Beco", "1", 0), ("Bc.", "1", 1), ("Beco", "2", 2), ("Bc.", "2", 2)])
  expect directory.look_up("Beco 1") == :ambiguous([DoorId(0), DoorId(1)])
  expect directory.look_up("Beco 2") == :door(DoorId(2))
}

test "an address that splits into a lane and a number in two ways is ambiguous" {
  directory = directory_of([("Beco da Paz", "2-3", 0), ("Beco da Paz 2", "3", 1)])
  expect directory.look_up("Beco da Paz 2 3") == :ambiguous([DoorId(0), DoorId(1)])
}
