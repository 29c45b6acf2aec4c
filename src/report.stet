// Puts findings into words, with enough arithmetic for a reader to check them by hand.
import parallel
import printf
import ./finding { Finding }
import ./lowest_terms
import ./names { Names }
import ./ratio { Ratio }
import ./search { Relation }
import ./statement { Measure, Statement }
import ./world { Passage, World }

// A bound can be read either way: "1 league is at most 3 mile", or "1 mile is at least 1/3 league".
table Reading | words: Str {
  at_most     | "at most"
  at_least    | "at least"
}

// The authors' own words.
data Quotes { names: read Names, passages: Map<u32, Passage> }

// Each core words this many contradictions at a time.
const batch_size = 128

// The text is in parts, since some are too long to be worth joining.
pub fn of_check(measures: World, contradictions: [Finding]) -> List<Text> {
  passages = measures.passages(contradictions.flat_map(found => found.indexes))
  quotes = Quotes { names: measures.names, passages }
  var parts = parallel.filled_by(contradictions.size.ceil_div(batch_size), batch => {
    var text = ""
    for at, found in contradictions.chunk_up_to(batch, batch_size) {
      text.add("Contradiction {batch * batch_size + at + 1}:\n")
      add_contradiction(edit text, quotes, found)
    }

    text
  })

  var out = ""
  verdict = if contradictions.is_empty() {
    "No contradiction"
  } else {
    contradictions.size.with_noun("contradiction", "contradictions")
  }

  out.add("{verdict} in {measures.statement_count.with_noun("statement", "statements")}.\n")
  add_plural_notes(edit out, measures)
  parts.append(list_groups(measures))
  parts.push(out)
  parts
}

fn list_groups(measures: World) -> List<Text> {
  if measures.groups.count < 2 { return [] }

  var lists = List.filled(measures.groups.count, List<u8>())
  for measure, group in measures.groups.of_measure {
    edit list = lists[group]
    if not list.is_empty() { list.extend(", ") }
    measures.names.add_spelling(edit list, Measure(measure))
  }

  var parts: List<Text> = ["These groups of measures are unrelated to each other:"]
  for list in take lists {
    parts.push("\n  ")
    parts.push(printable(list.into_text() else panic("names are text")))
  }

  parts.push("\n\n")
  parts
}

fn add_plural_notes(edit out: Text, measures: World) {
  for (singular, plural) in measures.likely_plurals() {
    one = name(measures.names, singular)
    many = name(measures.names, plural)
    out.add("Note: {one} and {many} were taken as two measures. ")
    out.add("If they're one, add: 1 {many} = 1 {one} | spelling\n")
  }
}

pub fn of_range(measures: World, first: Measure, second: Measure, relation: Relation) -> Text {
  passages = measures.passages(match relation {
    :unrelated => List<u32>()
    :conflicting(found) => found.indexes
    :between(there, back) => there.indexes + back.indexes
  })

  quotes = Quotes { names: measures.names, passages }
  pair = "{name(measures.names, first)} and {name(measures.names, second)}"
  var out = ""
  match relation {
    :unrelated => out.add("{pair} are unrelated: no chain of statements links them.\n")
    :conflicting(found) => {
      out.add("Contradiction:\n")
      add_contradiction(edit out, quotes, found)
      out.add("There's no range between {pair} while statements linked to them conflict.\n")
    }
    :between(there, back) => add_range(edit out, quotes, there, back)
  }

  add_plural_notes(edit out, measures)
  out
}

fn add_range(edit out: Text, quotes: Quotes, there: Finding, back: Finding) {
  low = back.bound.factor.inverse()
  ends: List<Ratio> = if low.compare(there.bound.factor) == 0 {
    [low]
  } else {
    [low, there.bound.factor]
  }

  high = product_text(there, :at_most)
  exact = if ends.size == 1 { high } else { "{product_text(back, :at_least)} to {high}" }
  out.add(
    "1 {name(quotes.names, there.bound.start)} = {exact} {name(quotes.names, there.bound.end)}"
  )
  rough = ends.filter_map(end => approximate(end))
  if exact.has('/') and rough.size == ends.size { out.add(" (about {rough.join(" to ")})") }
  out.add("\n")
  if there.statements.is_empty() { return }

  // A chain of exact statements gives both ends by itself.
  if not has_no_range(there.statements) {
    out.add("\n")
    add_chain(edit out, quotes, back, :at_least)
  }

  out.add("\n")
  add_chain(edit out, quotes, there, :at_most)
}

// Six digits to read at a glance, or none if a float can't hold them.
fn approximate(value: Ratio) -> Text? {
  nearest = try value.numerator().to_integer().divide_to_float(value.denominator().to_integer())
  if nearest < 1e-307 { none } else { printf.format_double(nearest, 'g', 6) }
}

fn add_contradiction(edit out: Text, quotes: Quotes, found: Finding) {
  // The loop's earliest statement is at one end. It's read first, the way that it was written.
  earliest =
    found.bound.steps[found.indexes.find_min_by(index => index) else panic("a loop has a step")]
  add_chain(edit out, quotes, found, if earliest.is_forward { :at_most } else { :at_least })
  out.add("  That's impossible.\n\n")
}

// Adds each passage with what it contributes, and then their product.
fn add_chain(edit out: Text, quotes: Quotes, found: Finding, reading: Reading) {
  bound = found.bound
  (start, end, steps) = match reading {
    :at_most => (bound.start, bound.end, copy bound.steps)
    :at_least => (bound.end, bound.start, bound.steps.reversed())
  }

  (amounts, total) =
    texts_of(steps.map(step => reading.of(step.factor(found.statements))), reading.of(bound.factor))
  for at, step in steps {
    passage = quotes.passages.get(found.indexes[step.statement]) else panic("each passage was read")
    as_read = if reading == :at_most { step } else { step.reversed() }
    (from, to) = (as_read.start(found.statements), as_read.end(found.statements))
    words = qualifier(found.statements[step.statement..][..1], reading)
    out.add("  line {passage.line_number}: {printable(passage.text)}\n")
    out.add("    so {sentence(quotes.names, from, words, amounts[at], to)}\n")
  }

  if steps.size > 1 {
    product = "{amounts.join(" × ")} = {total}"
    words = qualifier(found.statements, reading)
    out.add("  Together, {sentence(quotes.names, start, words, product, end)}.\n")
  }
}

fn product_text(found: Finding, reading: Reading) -> Text {
  factors = found.bound.steps.map(step => reading.of(step.factor(found.statements)))
  lowest_terms.text_of(reading.of(found.bound.factor), factors)
}

fn texts_of(factors: [Ratio], product: Ratio) -> (List<Text>, Text) {
  if factors.size < ratio.least_factors_to_share {
    return (factors.map(factor => "{factor}"), lowest_terms.text_of(product, factors))
  }

  parallel.both_complete(
    () => parallel.map(factors, factor => "{factor}"),
    () => lowest_terms.text_of(product, factors),
  )
}

fn Reading.of(self, factor: Ratio) -> Ratio {
  match self {
    :at_most => factor
    :at_least => factor.inverse()
  }
}

fn sentence(known: Names, from: Measure, words: Str, amount: Str, to: Measure) -> Text {
  "1 {name(known, from)} is {words} {amount} {name(known, to)}"
}

fn qualifier(statements: [Statement], reading: Reading) -> Str {
  if has_no_range(statements) { "exactly" } else { reading.words }
}

fn has_no_range(statements: [Statement]) -> Bool { statements.all(said => said.range.is_exact()) }

fn name(known: Names, measure: Measure) -> Text { printable(known.spelling(measure)) }

// Drops the padding that lines up a file's columns, and whatever a terminal would act on.
fn printable(take text: Text) -> Text {
  if is_tidy_ascii(text) {
    text
  } else {
    printf.replace_control_chars(text.words().list().join(" "))
  }
}

simd fn is_tidy_ascii(text: [u8]) -> Bool {
  var flaws = u8(0)
  for at in 1..text.size {
    flaws |= u8((text[at] -% ' ' >= 95) | ((text[at] == ' ') & (text[at - 1] == ' ')))
  }

  flaws == 0 and text.first() is some('!'..='~') and text.last() is some('!'..='~')
}
