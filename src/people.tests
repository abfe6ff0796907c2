test "case, accents, punctuation and the linking words don't matter in a person's name" {
  written = each("JOSE SOUZA LIMA", "José de Souza-Lima", " jose\u{301} DOS Souza, das Lima.")
  expect name_key(written) == name_key("José Souza da Lima do")
}

test "initials, partial names and other words or orders make another person's name" {
  written = each("R. Dias", "Rui", "Dias Rui", "RuiDias", "Rui e Dias", "Rui Dias Filho")
  expect name_key(written) != name_key("Rui Dias")
}

test "a name isn't read as an address" {
  (first, second) = each(("Al Melo", "Alameda Melo"), ("Ana No", "Ana N"), ("Bar 07", "Bar 7"))
  expect name_key(first) != name_key(second)
}

expect name_key("- de la -") == "la" and name_key("- de -") == ""

test "names sort by their words, without the linking ones" {
  names = ["Ana Lima", "Anabela Dias", "Érica", "fabio", "Maria Lopes", "Maria da Silva"]
  expect names.reversed().sorted_by(name => name_key(name)) == names
}
