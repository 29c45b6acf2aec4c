import ./plain/world
import ./plurals

fn Names.intern(edit self, name: Str) -> Measure {
  var strangers = Strangers.new()
  known = @look_up_all(name + " ".repeat(32), [Span { start: 0, end: name.size }], edit strangers)
  @add_all(strangers).first() else (known else panic("the name is valid"))[0]
}

test "any two bytes in a name are accepted just if the plain parser accepts them" {
  var names = Names.new()
  for name in ["a-a", "a a", "a1a", "a name that makes the table long enough"] {
    _ = names.intern(name)
  }

  at = each(0, 1)
  for pair in 0..1 << 16 {
    var text = "aaa{" ".repeat(32)}".into_bytes(), strangers = Strangers.new()
    text.store_le16(at, u16(pair))
    found = names.look_up_all(text, [Span { start: 0, end: 3 }], edit strangers)
    expect (found is not none) == (text[..3].utf8() is some(name) and naming.is_name(name))
  }
}

test "spellings are told apart, found and paired just as the plain reader does" {
  spellings = [
    "ell",
    "ELLS",
    "Sea  mile",
    "sea mile",
    "sea\tMiles",
    "king’s pennies",
    "King's penny",
    "\u{212a}eg",
    "keg",
    "keg\u{17f}",
    "Écu",
    "e\u{301}CUS",
    "écu",
    "Maß",
    "mas",
    "MASS",
    "İ",
    "i",
    "a very long name that has well over thirty-two bytes",
    "里",
    "A Very Long Name That Has Well Over Thirty-Two Byte",
  ]
  turn = each(0..spellings.size)
  turned = spellings[turn..] + spellings[..turn]
  text = turned.map(name => "1 {name} = 1 {name} | Ann\n").join("")
  plain = world.parse(text)
  var names = Names.new()
  for _ in 0..2 {
    expect turned.map(name => names.intern(name)) == plain.statements.map(said => said.left)
  }

  expect List.filled_by(names.count(), measure => names.spelling(Measure(measure))) == plain.names
  expect plurals.find_pairs(names) == plain.likely_plurals()
  for name in turned + ["", " Ell ", "=écu", "ecu", "sea\u{0}mile"] {
    expect names.find(name) == plain.find(name)
  }
}

test "the table keeps every name as it grows" {
  var names = Names.new()
  for number in 0..3000 { expect names.intern("Realm{number} ell") == Measure(number) }
  for number in 0..3000 { expect names.find("realm{number} ELL") == Measure(number) }
}

test "no two entries share a hash, whichever bit of a name they differ in" {
  (first, filler) = (each("a", "é"), each("b", "c d", "д", "一"))
  var names = Names.new()
  for length in 0..24 {
    name = "{first}{filler.repeat(length)}"
    _ = names.intern(name)
    for bit in 0..8 * name.size {
      var bytes = copy name.bytes
      bytes[bit / 8] ^= u8(1) << (bit % 8)
      if bytes.utf8() is some(other) and naming.is_name(other) { _ = names.intern(other) }
    }
  }

  var hashes = Set<u64>()
  for bucket in names.buckets {
    for slot, place in bucket.places {
      if bucket.tags[slot] != 0 { hashes.add(hash_of(names.text_at(place))) }
    }
  }

  expect hashes.size == names.entry_count
}
