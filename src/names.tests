import ./plain/world

test "spellings are told apart, found and paired just as the plain reader does" {
  spellings = [
    "ell",
    "ELLS",
    "Sea  mile",
    "sea mile",
    "sea\tMiles",
    "king’s pennies",
    "King's penny",
    "\u{212a}eg",
    "keg",
    "keg\u{17f}",
    "Écu",
    "e\u{301}CUS",
    "écu",
    "Maß",
    "mas",
    "MASS",
    "İ",
    "i",
    "a very long name that has well over thirty-two bytes",
    "里",
    "A Very Long Name That Has Well Over Thirty-Two Byte",
  ]
  turn = each(0..spellings.size)
  turned = spellings[turn..] + spellings[..turn]
  text = turned.map(name => "1 {name} = 1 {name} | Ann\n").join("")
  plain = world.parse(text)
  var names = Names.new()
  for _ in 0..2 {
    expect turned.map(name => names.intern(name)) == plain.statements.map(said => said.left)
  }

  expect List.filled_by(names.count(), measure => names.spelling(Measure(measure))) == plain.names
  expect names.plural_pairs() == plain.likely_plurals()
  for name in turned + ["", " Ell ", "=écu", "ecu", "sea\u{0}mile"] {
    expect names.find(name) == plain.find(name)
  }
}

test "the table keeps every name as it grows" {
  var names = Names.new()
  for number in 0..3000 { expect names.intern("Realm{number} ell") == Measure(number) }
  for number in 0..3000 { expect names.find("realm{number} ELL") == Measure(number) }
}
