fn customary_sum(typed: Str) -> Int? { sum_of(customary_table(), parse_names(typed)) }

test "well-known chronograms come to their years" {
  expect customary_sum("be lam dal te tı ye be te") == 857  // beldetün tayyibetün
  expect customary_sum("elif hı re vav nun") == 857         // âhirûn
  expect customary_sum("hı re elif be") == 803              // harâb
}

test "the 28 Arabic letters count in ones, tens and hundreds up to a thousand" {
  for at, value in customary_table().values()[..28] {
    expect value == (at % 9 + 1) * 10.pow(at / 9)
  }
}

// The eight words by which the order is learned. The test above gives each position its value.
test "the Arabic letters are named in ebced order" {
  mnemonic: List<Text> = [
    "elif be cim dal",  // ebced
    "he vav ze",        // hevvez
    "ha tı ye",         // huttî
    "kef lam mim nun",  // kelemen
    "sin ayın fe sad",  // sa'fes
    "kaf re şın te",    // karaşet
    "se hı zel",        // sehaz
    "dad zı gayın",     // dazağ
  ]
  expect customary_table().keys()[..28].join(" ") == mnemonic.join(" ")
}

test "the five added letters count as the ones that they're drawn from" {
  (added, source) = each(("pe", "be"), ("çim", "cim"), ("je", "ze"), ("gef", "kef"), ("nef", "kef"))
  expect customary_sum(added) == customary_table()[source]
  expect customary_table().size == 28 + 5
}

test "every name in the table can be typed" {
  for name, _ in customary_table() { expect parse_names(name) == [name] }
}

test "an unknown letter leaves no sum, but one that's worth 0 does" {
  expect customary_sum("elif hemze") is none
  var values = customary_table()
  values["hemze"] = 0
  expect sum_of(values, parse_names("elif hemze")) == 1
}

test "names are split at spaces and commas, and lowered as in Turkish" {
  expect parse_names(" ELİF,TI,  Şın\u{a0}be ") == ["elif", "tı", "şın", "be"]
  expect parse_names(" , ").is_empty()
}

test "an accent counts, however it's encoded" {
  expect customary_sum("s\u{327}ın") == 300 and customary_sum("ELI\u{307}F") == 1
  expect customary_sum("sın") is none
}
