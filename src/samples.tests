// Commissions for the tests of other modules.
import time { Date }
import ./adjustments { Adjustment, Adjustments, Amount }
import ./commission { Commission, Place, Word, Year }
import ./issue_date { IssueDate }
import ./letters

// "harâb: hı re elif be" is a word with a reading, and "hı re elif be" is one without.
pub fn word(written: Str) -> Word {
  (first, rest) = written.cut(':')
  match rest {
    some(names) => Word { reading: first, letters: letters.parse_names(names) }
    none => Word { letters: letters.parse_names(first) }
  }
}

// Each place lists its words with slashes between them, and begins with ! if it's locked.
pub fn commission_of(year: Year?, places: [Str]) -> Commission {
  Commission {
    year,
    values: letters.customary_table(),
    places: places.map(place => Place {
      words: place.trim_prefix("!").split('/').map(written => word(written.trim())),
      is_locked: place.starts_with("!"),
    }),
  }
}

// The chronogram for the conquest of Istanbul.
pub fn conquest() -> Commission {
  commission_of(857, ["beldetün: be lam dal te", "tayyibetün: tı ye be te"])
}

pub const ninth_of_march = IssueDate { date: Date { year: 2027, month: 3, day: 9 } }

pub fn plus(names: Str) -> Amount { :spelled(:plus, letters.parse_names(names)) }

pub fn minus(names: Str) -> Amount { :spelled(:minus, letters.parse_names(names)) }

// The commission with this as its only adjustment, in use.
pub fn stating(job: Commission, amount: Amount, reason: Str = "") -> Commission {
  Commission {
    ..job,
    adjustments: Adjustments { entered: [Adjustment { amount, reason }], row_in_use: 1 },
  }
}

// The first place of README.md's example.
pub const two_cities = "şehr: şın he re / beldetün: be lam dal te"

// That example before its search. The words make 926, or 857 with beldetün.
pub fn draft() -> Commission { commission_of(857, [two_cities, "tayyibetün: tı ye be te"]) }

// The draft for this year. She has listed +6, -3 and -20, and uses none of them.
pub fn with_three_adjustments(year: Year) -> Commission {
  entered: List<Adjustment> = [
    Adjustment { amount: plus("elif he"), reason: "âh" },
    Adjustment { amount: :number(-3), reason: "üçler gitti" },
    Adjustment { amount: minus("dal ye vav"), reason: "dîv çıktı" },
  ]
  Commission { ..draft(), year, adjustments: Adjustments { entered } }
}

// Readings as they may be typed or pasted, and what she sees of each.
pub table Reading | typed: Str      | seen: Str {
  absent          | ""              | ""
  plain           | "dâr ı"         | "dâr ı"
  decomposed      | "da\u{302}r ı"  | "dâr ı"
  marked          | "dâr ı\u{200f}" | "dâr ı"
  no_break        | "dâr\u{a0}ı"    | "dâr ı"
  unaccented      | "dar ı"         | "dar ı"
  capital         | "Dâr ı"         | "Dâr ı"
  like_letters    | "be-he"         | "be-he"
}

// All but the last are worth 7.
pub table Letters | names: Str {
  be_he           | "be he"
  he_be           | "he be"
  ze              | "ze"
  unknown         | "be hemze"
}

// There are few of these, so that drawn words often share a reading or a spelling.
pub data SimilarWord { reading: Reading, letters: Letters }

pub type SimilarWords = List<SimilarWord> where 1 <= it.size <= 5

pub fn SimilarWord.word(self) -> Word {
  Word { reading: @reading.typed, letters: letters.parse_names(@letters.names) }
}

// Text that needs no direction marks: Latin, digits, punctuation, an Arabic vowel sign and comma, a
// Persian digit and a byte order mark.
pub const plain_pieces: List<Text> = [
  "â",
  "a b",
  "7",
  "!",
  "\u{64e}",
  "\u{60c}",
  "\u{6f4}",
  "\u{feff}",
]
