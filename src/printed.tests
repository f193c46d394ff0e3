// Reads a report that was printed with --explain back into its parts, for the tests.
import big { Nat }

pub data Fraction { numerator: Size, denominator: Size }

// A line of a table of columns.
pub data Account { column: Text, holders: List<Text>, reason: Text }

// A ceiling, with what the report says in support of it.
pub data Bound {
  joined: List<Text>,
  ceiling: Text,
  weights: Map<Text, Text>,  // by table or limit, without the zeros
  accounts: List<Account>,
  is_flagged: Bool = false,
  is_cross_product: Bool = false,
}

// An order, or the list of first steps.
pub data Section { heading: List<Text>, steps: List<Bound> }

pub data Report {
  headline: Text,
  sizes: List<Text>,
  whole: Bound,
  repeats_note: Text?,
  sections: List<Section>,
}

pub fn read_report(text: Str) -> Report {
  blocks = pieces(text, "\n\n").map(block => block.lines().map(line => Text(line.trim())))
  headline = blocks[0][0]
  tables = blocks[1][1..].map(line => cells(line))
  whole = Bound {
    joined: tables.map(row => row[0]),
    ceiling: pieces(headline, " ")[5],
    weights: Map.of(tables.filter(row => row[2] != "0"), row => (row[0], row[2])),
    accounts: read_accounts(blocks[2][1..]),
  }

  var repeats_note: Text? = none, sections = List<Section>()
  for block in blocks[3..] {
    if block[0].starts_with("With no key") {
      repeats_note = block[0]
    } else if block[0].starts_with("Step ") {
      sections[sections.size - 1].steps = read_steps(block[1..])
    } else if block[0].starts_with("After ") {
      for edit step in sections[sections.size - 1].steps {
        if block[0] != "After {step.joined.join(" + ")}:" { continue }
        step.accounts = read_accounts(block[2..])
      }
    } else {
      sections.push(Section { heading: block, steps: [] })
    }
  }

  Report { headline, sizes: tables.map(row => row[1]), whole, repeats_note, sections }
}

fn read_accounts(lines: [Text]) -> List<Account> {
  lines.map(line => {
    [column, holders, reason] = cells(line) else panic("a column has three cells")
    Account { column, holders: pieces(holders, ", "), reason }
  })
}

fn read_steps(lines: [Text]) -> List<Bound> {
  var steps = List<Bound>(), joined = List<Text>()
  for line in lines {
    row = cells(line)
    words = pieces(row[0].trim_suffix(" (cross product)"), " ")
    joined = if words[0] == "+" { joined + [words[1]] } else { [words[0], words[2]] }
    steps.push(Bound {
      joined,
      ceiling: row[1],
      weights: read_weights(row[row.size - 1]),
      accounts: [],
      is_flagged: row[2] == "!",
      is_cross_product: row[0].ends_with(" (cross product)"),
    })
  }

  steps
}

// A limit's name may have commas and spaces, but none of its words begins with a digit.
fn read_weights(text: Str) -> Map<Text, Text> {
  var weights = Map<Text, Text>(), name = List<Text>()
  for word in pieces(text, " ") {
    if word[0].is_digit() {
      weights[name.join(" ")] = word.trim_suffix(",")
      name.clear()
    } else {
      name.push(word)
    }
  }

  weights
}

pub fn read_fraction(text: Str) -> Fraction {
  (top, bottom) = text.cut('/')
  Fraction {
    numerator: top.to_int() else panic("a weight is a fraction"),
    denominator: (bottom else "1").to_int() else panic("a weight is a fraction"),
  }
}

// The number that a short form such as "4.8 trillion" or "1.25e15" stands for.
pub fn read_short_form(text: Str) -> Nat {
  scientific = text.replace(" million", "e6").replace(" billion", "e9").replace(" trillion", "e12")
  (mantissa, some(power)) = scientific.cut('e') else panic("a short form has a unit or a power")
  exponent = power.to_int() else panic("a power is a number")
  zeros = "0".repeat(exponent - (mantissa.cut('.').1 else "").size)
  Nat.parse_decimal(mantissa.replace(".", "") + zeros) else panic("a short form has digits")
}

fn cells(line: Str) -> List<Text> { pieces(line, "  ").filter(cell => not cell.is_empty()) }

pub fn pieces(text: Str, separator: Str) -> List<Text> {
  text.split_text(separator).map(piece => Text(piece.trim()))
}
