fn customary_sum(typed: Str) -> Int? { sum_of(customary_table(), parse_names(typed)) }

test "well-known chronograms come to their years" {
  expect customary_sum("be lam dal te tı ye be te") == 857  // beldetün tayyibetün
  expect customary_sum("elif hı re vav nun") == 857         // âhirûn
  expect customary_sum("hı re elif be") == 803              // harâb
}

test "the 28 Arabic letters count in ones, tens and hundreds up to a thousand" {
  for at, value in customary_table().values()[..28] {
    expect value == (at % 9 + 1) * 10.pow(at / 9)
  }
}

// The eight words by which the order is learned. The test above gives each position its value.
test "the Arabic letters are named in ebced order" {
  mnemonic: List<Text> = [
    "elif be cim dal",  // ebced
    "he vav ze",        // hevvez
    "ha tı ye",         // huttî
    "kef lam mim nun",  // kelemen
    "sin ayın fe sad",  // sa'fes
    "kaf re şın te",    // karaşet
    "se hı zel",        // sehaz
    "dad zı gayın",     // dazağ
  ]
  expect customary_table().keys()[..28].join(" ") == mnemonic.join(" ")
}

test "the five added letters count as the ones that they're drawn from" {
  (added, source) = each(("pe", "be"), ("çim", "cim"), ("je", "ze"), ("gef", "kef"), ("nef", "kef"))
  expect customary_sum(added) == customary_table()[source]
  expect customary_table().size == 28 + 5
}

test "every name in the table can be typed" {
  for name, _ in customary_table() { expect parse_names(name) == [name] }
}

test "an unknown letter leaves no sum, but one that's worth 0 does" {
  expect customary_sum("elif hemze") is none
  var values = customary_table()
  values["hemze"] = 0
  expect sum_of(values, parse_names("elif hemze")) == 1
}

test "names are split at spaces and commas, and lowered as in Turkish" {
  expect parse_names(" ELİF,TI,  Şın\u{a0}be ") == ["elif", "tı", "şın", "be"]
  expect parse_names(" , ").is_empty()
}

test "an accent counts, however it's encoded" {
  expect customary_sum("s\u{327}ın") == 300 and customary_sum("ELI\u{307}F") == 1
  expect customary_sum("sın") is none
}

// Each row has ways to type one character of a name. The first is how it's kept.
const ways_to_type: List<List<Text>> = [
  ["i", "İ", "I\u{307}"],
  ["ı", "I"],
  ["î", "Î", "i\u{302}", "I\u{302}", "İ\u{302}"],
  ["ş", "Ş", "s\u{327}", "S\u{327}"],
  ["ḥ", "Ḥ", "h\u{323}", "H\u{323}"],
  ["ẖ", "h\u{331}", "H\u{331}"],
  ["آ", "\u{627}\u{653}"],
  ["ʿ"],
]

const invisibles: List<Text> = [
  "",
  "\u{ad}",
  "\u{200b}",
  "\u{200c}",
  "\u{200f}",
  "\u{202b}",
  "\u{feff}",
]

type Choices = List<(u8, u8, u8)> where 1 <= it.size <= 6

test "a name is the same letter, however it's typed or pasted" (choices: Choices) {
  var typed = "", kept = ""
  for (character, way, mark) in choices {
    ways = ways_to_type[character % ways_to_type.size]
    kept.add(ways[0])
    for char in ways[way % ways.size].chars {
      typed.add("{invisibles[mark % invisibles.size]}{char}")
    }
  }

  expect parse_names("{typed} {invisibles.join("")} {kept}") == [Name(kept), Name(kept)]
}

test "names that were read once are read the same again" (typed: Text) {
  names = parse_names(typed)
  expect parse_names(names.join(" ")) == names
}
