// Puts findings into words, with enough arithmetic for a reader to check them by hand.
import parallel
import printf
import ./amounts { Amounts }
import ./argument { Premise, Reading, Sentence }
import ./canon { Canon }
import ./finding { Finding }
import ./names { Names }
import ./parser
import ./ratio { Ratio }
import ./search { Relation }
import ./statement { Measure, Statement }
import ./world { Passage, World }

// The authors' own words.
data Quotes { names: read Names, passages: Map<u32, Passage> }

fn Quotes.passage(self, index: u32) -> read Passage {
  @passages.get(index) else panic("each passage was read")
}

// Each core words this many contradictions at a time.
const batch_size = 128

// The text is in parts, since some are too long to be worth joining.
pub fn of_check(measures: World, contradictions: [Finding]) -> List<Text> {
  passages = measures.passages(contradictions.flat_map(found => found.indexes))
  quotes = Quotes { names: measures.names, passages }
  var parts = in_blocks(contradictions.size, (at, edit text) => {
    text.add("Contradiction {at + 1}:\n")
    add_contradiction(edit text, quotes, contradictions[at])
  })

  var out = ""
  verdict = if contradictions.is_empty() {
    "No contradiction"
  } else {
    contradictions.size.with_noun("contradiction", "contradictions")
  }

  out.add("{verdict} in {measures.statement_count.with_noun("statement", "statements")}.\n")
  add_plural_notes(edit out, measures)
  parts.append(list_groups(measures))
  parts.push(out)
  parts
}

// `mended` has a statement for each exclusion. With `places`, those are written in decimals.
pub fn of_settle(
  measures: World,
  settled: Canon,
  mended: [Statement],
  places: Size?,
) -> List<Text> {
  exclusions = settled.exclusions
  passages = measures.passages(exclusions.flat_map(each => each.found.indexes))
  quotes = Quotes { names: measures.names, passages }
  var parts = in_blocks(exclusions.size, (at, edit text) => {
    passage = quotes.passage(exclusions[at].index)
    text.add("Set aside line {passage.line_number}:\n")
    add_contradiction(edit text, quotes, exclusions[at].found)
    add_advice(edit text, quotes.names, passage, mended[at], places)
  })

  count = measures.statement_count
  kept = count - exclusions.size
  var out = "Kept {kept.with_commas()} of {count.with_noun("statement", "statements")}.\n"
  add_plural_notes(edit out, measures)
  parts.push(out)
  parts
}

fn add_advice(edit out: Text, known: Names, passage: Passage, mended: Statement, places: Size?) {
  written = amounts.write(mended.range, parser.left_amount(passage.text), places)
  out.add("  It would fit as: {equation(known, mended, written.fit)}\n")
  if written.unrounded is some(exact) {
    out.add("  Rounded outward from: {equation(known, mended, exact)}\n")
  }
}

fn equation(known: Names, mended: Statement, written: Amounts) -> Text {
  Amounts { count, low, high } = written
  amount = if high is some(end) { "{low} to {end}" } else { low }
  "{count} {name(known, mended.left)} = {amount} {name(known, mended.right)}"
}

// Each block is followed by a blank line.
fn in_blocks(count: Size, add_block: pure fn(Size, edit Text)) -> List<Text> {
  parallel.filled_by(count.ceil_div(batch_size), batch => {
    var text = ""
    for at in batch * batch_size..min((batch + 1) * batch_size, count) {
      add_block(at, edit text)
      text.add("\n")
    }

    text
  })
}

fn list_groups(measures: World) -> List<Text> {
  if measures.groups.count < 2 { return [] }

  var lists = List.filled(measures.groups.count, List<u8>())
  for measure, group in measures.groups.of_measure {
    edit list = lists[group]
    if not list.is_empty() { list.extend(", ") }
    measures.names.add_spelling(edit list, Measure(measure))
  }

  var parts: List<Text> = ["These groups of measures are unrelated to each other:"]
  for list in take lists {
    parts.push("\n  ")
    parts.push(printable(list.into_text() else panic("names are text")))
  }

  parts.push("\n\n")
  parts
}

fn add_plural_notes(edit out: Text, measures: World) {
  for (singular, plural) in measures.likely_plurals() {
    one = name(measures.names, singular)
    many = name(measures.names, plural)
    out.add("Note: {one} and {many} were taken as two measures. ")
    out.add("If they're one, add: 1 {many} = 1 {one} | spelling\n")
  }
}

pub fn of_range(
  measures: World,
  first: Measure,
  second: Measure,
  relation: Relation,
  left_out: Set<u32>,
) -> Text {
  passages = measures.passages(match relation {
    :unrelated => List<u32>()
    :conflicting(found) => found.indexes
    :between(there, back) => there.indexes + back.indexes
  })

  quotes = Quotes { names: measures.names, passages }
  pair = "{name(measures.names, first)} and {name(measures.names, second)}"
  var out = ""
  match relation {
    :unrelated => out.add("{pair} are unrelated: no chain of statements links them.\n")
    :conflicting(found) => {
      out.add("Contradiction:\n")
      add_contradiction(edit out, quotes, found)
      out.add("\nThere's no range between {pair} while statements linked to them conflict.\n")
    }
    :between(there, back) => add_range(edit out, quotes, there, back)
  }

  set_aside = left_out.keys()
    .filter(index => measures.is_linked(index, first) and measures.is_linked(index, second))
  if not set_aside.is_empty() {
    numbers = measures.passages(set_aside).map((_, passage) => passage.line_number).sorted()
    out.add("Set aside: {numbers.map(number => "line {number}").join(", ")}.\n")
  }

  add_plural_notes(edit out, measures)
  out
}

fn add_range(edit out: Text, quotes: Quotes, there: Finding, back: Finding) {
  low = back.bound.factor.inverse()
  ends: List<Ratio> = if low.compare(there.bound.factor) == 0 {
    [low]
  } else {
    [low, there.bound.factor]
  }

  high = argument.conclusion(there, :at_most)
  least = argument.conclusion(back, :at_least)
  exact = if ends.size == 1 { high.amount } else { "{least.amount} to {high.amount}" }
  out.add("1 {name(quotes.names, high.from)} = {exact} {name(quotes.names, high.to)}")
  rough = ends.filter_map(end => approximate(end))
  if exact.has('/') and rough.size == ends.size { out.add(" (about {rough.join(" to ")})") }
  out.add("\n")
  if there.statements.is_empty() { return }

  // A chain of exact statements gives both ends by itself.
  if high.qualifier != :exactly {
    out.add("\n")
    add_chain(edit out, quotes, argument.premises(back, :at_least), least)
  }

  out.add("\n")
  add_chain(edit out, quotes, argument.premises(there, :at_most), high)
}

// Six digits to read at a glance, or none if a float can't hold them.
fn approximate(value: Ratio) -> Text? {
  nearest = try value.numerator().to_integer().divide_to_float(value.denominator().to_integer())
  if nearest < 1e-307 { none } else { printf.format_double(nearest, 'g', 6) }
}

fn add_contradiction(edit out: Text, quotes: Quotes, found: Finding) {
  // The loop's earliest statement is at one end. It's read first, the way that it was written.
  earliest =
    found.bound.steps[found.indexes.find_min_by(index => index) else panic("a loop has a step")]
  reading: Reading = if earliest.is_forward { :at_most } else { :at_least }
  (premises, conclusion) = if found.indexes.size < ratio.least_factors_to_share {
    (argument.premises(found, reading), argument.conclusion(found, reading))
  } else {
    parallel.both_complete(
      () => argument.premises(found, reading),
      () => argument.conclusion(found, reading),
    )
  }

  add_chain(edit out, quotes, premises, conclusion)
  out.add("  That's impossible.\n")
}

// Adds each passage with what it contributes, and then their product.
fn add_chain(edit out: Text, quotes: Quotes, premises: [Premise], conclusion: Sentence) {
  for premise in premises {
    passage = quotes.passage(premise.index)
    out.add("  line {passage.line_number}: {printable(passage.text)}\n")
    out.add("    so {text_of(quotes.names, premise.sentence, working: "")}\n")
  }

  if premises.size > 1 {
    working = "{premises.map(premise => premise.sentence.amount[..]).join(" × ")} = "
    out.add("  Together, {text_of(quotes.names, conclusion, working)}.\n")
  }
}

fn text_of(known: Names, said: Sentence, working: Str) -> Text {
  "1 {name(known, said.from)} is {said.qualifier.words} {working}{said.amount} {name(known, said.to)}"
}

fn name(known: Names, measure: Measure) -> Text { printable(known.spelling(measure)) }

// Drops the padding that lines up a file's columns, and whatever a terminal would act on.
fn printable(take text: Text) -> Text {
  if is_tidy_ascii(text) {
    text
  } else {
    printf.replace_control_chars(text.words().list().join(" "))
  }
}

simd fn is_tidy_ascii(text: [u8]) -> Bool {
  var flaws = u8(0)
  for at in 1..text.size {
    flaws |= u8((text[at] -% ' ' >= 95) | ((text[at] == ' ') & (text[at - 1] == ' ')))
  }

  flaws == 0 and text.first() is some('!'..='~') and text.last() is some('!'..='~')
}
