// Named letters, and the calligrapher's table of their values.
import unicode

// A letter's name, such as "elif".
pub type Name = Text where not it.is_empty()

pub type Spelling = List<Name> where it.size > 0

// She may give a letter the value 0, as some do for hemze. That's different from having no value.
pub type Value = Int where 0 <= it <= 9999

pub type ValueTable = Map<Name, Value>

// The usual ebced values, in their usual order. The last five letters were added for Persian and
// Turkish, and count as the letters that they're drawn from.
const customary_values: List<(Name, Value)> = [
  ("elif", 1),
  ("be", 2),
  ("cim", 3),
  ("dal", 4),
  ("he", 5),
  ("vav", 6),
  ("ze", 7),
  ("ha", 8),
  ("tı", 9),
  ("ye", 10),
  ("kef", 20),
  ("lam", 30),
  ("mim", 40),
  ("nun", 50),
  ("sin", 60),
  ("ayın", 70),
  ("fe", 80),
  ("sad", 90),
  ("kaf", 100),
  ("re", 200),
  ("şın", 300),
  ("te", 400),
  ("se", 500),
  ("hı", 600),
  ("zel", 700),
  ("dad", 800),
  ("zı", 900),
  ("gayın", 1000),
  ("pe", 2),
  ("çim", 3),
  ("je", 7),
  ("gef", 20),
  ("nef", 20),
]

pub fn customary_table() -> ValueTable { Map.of_pairs(customary_values) }

// Reads names that are separated by spaces or commas. Capitals are lowered as in Turkish, where I
// is the capital of ı. Accents are kept, since sin and şın are different letters. Invisible
// characters are dropped, since she couldn't tell two names apart by them.
pub fn parse_names(typed: Str) -> List<Name> {
  lowered = unicode.lower(visible_form(typed).replace("I", "ı").replace("İ", "i"))

  // Some accents compose only with the small letter, as in ẖ.
  unicode.words(unicode.nfc(lowered).replace(",", " ")).map(name => Name(name))
}

// Texts that differ only in invisible characters, in their spacing or in how their accents were
// typed have the same visible form.
pub fn visible_form(text: Str) -> Text {
  visible = unicode.split_where(text, unicode.is_default_ignorable).join("")
  unicode.words(unicode.nfc(visible)).join(" ")
}

// Returns the sum of the letters' values, or none if the table lacks any of them.
pub fn sum_of(values: ValueTable, names: [Name]) -> Int? {
  claim (result is not none) == knows_all(values, names)
  claim if result is some(sum) { sum == worth(values, names) and sum >= 0 }

  var sum = 0
  for name in names { sum += try values.get(name) }
  sum
}

pub spec fn knows_all(values: ValueTable, names: [Name]) -> Bool {
  every name in names { values.has(name) }
}

// This means something only where `knows_all` holds.
pub spec fn worth(values: ValueTable, names: [Name]) -> Int {
  names.sum(name => values.get(name) else 0)
}
