// Tells when two names differ only in upper and lower case.
import unicode

// Turkish has two kinds of i, and pairs them this way. Unicode's folding only pairs I with i.
const turkish_pairs: List<(Text, Text)> = [("I", "ı"), ("İ", "i")]

// This goes letter for letter, so É matches é, but é doesn't match e, nor ß ss. Both are in NFC.
pub fn differ_only_in_case(a: Str, b: Str) -> Bool {
  a != b and outline(a) == outline(b) and have_same_letters(a, b)
}

// Names that differ only in case have the same outline, and few others do.
pub fn outline(name: Str) -> Text { folded(name).replace("ı", "i").replace("i\u{307}", "i") }

fn have_same_letters(a: Str, b: Str) -> Bool {
  letters = unicode.graphemes(a).list()
  others = unicode.graphemes(b).list()
  letters.size == others.size and every at, letter in letters { is_same_letter(letter, others[at]) }
}

fn is_same_letter(a: Str, b: Str) -> Bool {
  folded(a) == folded(b)
    or turkish_pairs.any(
      ((upper, lower)) => (a == upper and b == lower) or (a == lower and b == upper)
    )
}

// Accents are taken apart first, since a letter may have one built in where its other case doesn't.
// They aren't folded, which would turn the mark under a Greek ᾳ into the letter ι.
fn folded(name: Str) -> Text {
  var text = ""
  for c in unicode.nfd(name).chars {
    text.push_char(if unicode.is_letter(c) { unicode.fold_char(c) } else { c })
  }

  text
}
