// Commissions for the tests of other modules.
import ./commission { Commission, Place, Word, Year }
import ./letters

// "harâb: hı re elif be" is a word with a reading, and "hı re elif be" is one without.
pub fn word(written: Str) -> Word {
  (first, rest) = written.cut(':')
  match rest {
    some(names) => Word { reading: first, letters: letters.parse_names(names) }
    none => Word { letters: letters.parse_names(first) }
  }
}

// Each place lists its words with slashes between them, and begins with ! if it's locked.
pub fn commission_of(year: Year?, places: [Str]) -> Commission {
  Commission {
    year,
    values: letters.customary_table(),
    places: places.map(place => Place {
      words: place.trim_prefix("!").split('/').map(written => word(written.trim())),
      is_locked: place.starts_with("!"),
    }),
  }
}

// The chronogram for the conquest of Istanbul.
pub fn conquest() -> Commission {
  commission_of(857, ["beldetün: be lam dal te", "tayyibetün: tı ye be te"])
}
