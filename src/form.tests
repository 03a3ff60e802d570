import ./samples {
  SimilarWord, SimilarWords, commission_of, conquest, minus, plus, stating, with_three_adjustments,
}

// Returns the commission after a form with this in its first field.
fn after(purpose: Purpose, first: Str, second: Str = "") -> Commission {
  var job = conquest()
  Form { purpose, first, second }.apply(edit job)
  job
}

const stated = Purpose.new_adjustment(is_used: true)

test "a year is a whole number in range" {
  expect after(:year_and_client, " 1 ").year == 1 and after(:year_and_client, "9999").year == 9999
  typed = each("", "0", "-857", "857.0", "857,5", "10000", "99999999999999999999", "abc")
  expect after(:year_and_client, typed) fails Refusal { .. }
}

test "an amount is a whole number with or without a sign, and 0 is none" {
  expect after(stated, each("3", "+3")).total() == 857 + 3
  expect after(stated, "-9999").total() == 857 - 9999
  expect after(stated, each("", "0", "-0"), "a reason") == conquest()
  expect after(stated, each("1.5", "10000", "-10000", "+", "üç")) fails Refusal { .. }
}

test "an amount may be a sign and letters, which are typed as for a word" {
  typed = each("+elif he", "+ ELİF, HE", " \u{200e}+elif\u{a0}he\u{200f}")
  expect after(stated, typed, "âh") == stating(conquest(), plus("elif he"), "âh")
  expect after(stated, "-hemze 3") == stating(conquest(), minus("hemze 3"))
}

test "letters need a sign, and what starts like a number isn't taken for a letter" {
  typed = each(
    "elif he",
    "-",
    "+ ,",
    "+3x",
    "+3 elif",
    "+ 3",
    "+\u{200f}3",
    "+٣",
    "+10000",
    "-99999999999999999999",
  )
  expect after(stated, typed) fails Refusal { field: :first, .. }
}

test "a new reason keeps an adjustment's letters, whatever they're named" {
  amount = Amount.spelled(:plus, [each("lam elif", "ELİF", "3", "0", " ")])
  var job = stating(conquest(), amount)
  Form { ..Form(:adjustment(1), job), second: "lâ" }.apply(edit job)
  expect job == stating(conquest(), amount, "lâ")
}

test "a form that's submitted as it opened changes nothing" (amount: Amount) {
  job = stating(Commission { ..conquest(), client: "Ayşe" }, amount, "üçler")
  var same = copy job
  purposes: List<Purpose> = [:year_and_client, :adjustment(1), :word(Spot { place: 1, word: 0 })]
  for purpose in purposes { Form(purpose, job).apply(edit same) }
  expect same == job
}

test "a letter that's pasted with an invisible mark is still that letter" {
  expect after(:new_place(0), "be\u{200f} elif").letter_total() == 860
  expect after(:new_letter, "\u{200e}be", "9") fails Refusal {
    field: :first,
    message: "The table already has be.",
  }
}

test "a letter that's named with a capital keeps its value when its word is edited" {
  var job = after(:new_letter, "H\u{331}ı", "600")
  Form { purpose: :new_place(0), first: "H\u{331}ı" }.apply(edit job)
  Form(:word(Spot { place: 0, word: 0 }), job).apply(edit job)
  expect job.letter_total() == 1457
}

// A name like this comes from a hand edit of commission.json.
test "giving a word a reading doesn't split a letter whose name has a space" {
  var job = conquest()
  job.values["lam elif"] = 61
  job.places = [Place { words: [Word { letters: ["lam elif"] }] }]
  Form { ..Form(:word(Spot { place: 0, word: 0 }), job), second: "lâ" }.apply(edit job)
  expect job.places[0].word() == Word { reading: "lâ", letters: ["lam elif"] }
}

test "a new reading keeps a word's letters, whatever they're named" (word: Word) {
  var job = Commission { ..conquest(), places: [Place { words: [word] }] }
  Form { ..Form(:word(Spot { place: 0, word: 0 }), job), second: "lâ" }.apply(edit job)
  expect job.places[0].word() == Word { ..word, reading: "lâ" }
}

test "a new value keeps a letter's name, whatever that is" (name: Name, value: Value) {
  var job = conquest()
  job.values[name] = 1
  names = job.values.keys()
  Form { ..Form(:letter(name), job), second: "{value}" }.apply(edit job)
  expect job.values.keys() == names and job.values[name] == value
}

test "a letter needs one new name and a whole value" {
  expect after(:new_letter, "Hemze", "0").values.get("hemze") == 0
  expect after(:new_letter, "hemze", each("", "-1", "1.5", "10000")) fails Refusal { .. }
  expect after(:new_letter, each("", "sağır kef", "ELİF"), "1") fails Refusal { .. }
}

test "a letter that's renamed keeps its row, and can't replace another" {
  renamed = after(:letter("be"), "ba", "2")
  expect renamed.values.keys()[..3] == ["elif", "ba", "cim"] and renamed.unknown_letters() == ["be"]
  expect after(:letter("be"), "cim", "2") fails Refusal {
    field: :first,
    message: "The table already has cim.",
  }
}

test "a form can't edit a locked word, but can edit its alternative" {
  before = commission_of(1, ["!elif / be"])
  var job = copy before
  expect Form { purpose: :word(Spot { place: 0, word: 0 }), first: "cim" }.apply(
    edit job
  ) fails Refusal { field: :first, message: "Place 1 is locked. Press l to unlock it." }
  expect job == before
  Form { purpose: :word(Spot { place: 0, word: 1 }), first: "cim" }.apply(edit job)
  expect job == commission_of(1, ["!elif / cim"])
}

fn looks_same(one: SimilarWord, other: SimilarWord) -> Bool {
  one.letters == other.letters and one.reading.seen == other.reading.seen
}

// The place may have repeats already, as a saved one may.
test "a word is refused just when it would be a new repeat in its own place" (
  words: SimilarWords,
  typed: SimilarWord,
) {
  places: List<Place> = [
    Place { words: words.map(word => word.word()) },
    Place { words: [typed.word()] },
  ]
  is_there = words.any(word => looks_same(word, typed))
  var cases: List<(Purpose, Bool)> = [(:new_place(0), false), (:alternative(0), is_there)]
  for at, edited in words {
    cases.push((:word(Spot { place: 0, word: at }), is_there and not looks_same(edited, typed)))
  }

  for (purpose, is_refused) in cases {
    var job = Commission { ..conquest(), places }
    filled = Form { ..Form(purpose, job), first: typed.letters.names, second: typed.reading.typed }
    if is_refused {
      expect filled.apply(edit job) fails Refusal {
        field: :first,
        message: "That place already has this word.",
      }
    } else {
      expect filled.apply(edit job) succeeds
    }
  }
}

test "any word that's saved twice can be left as it was" (word: Word) {
  var job = Commission { ..conquest(), places: [Place { words: [word, word] }] }
  expect Form(:word(Spot { place: 0, word: each(0, 1) }), job).apply(edit job) succeeds
}

// Returns the list of three after a form, with this row in use before it.
fn list_after(row_in_use: Size, purpose: Purpose, first: Str, second: Str = "") -> Adjustments {
  var job = with_three_adjustments(863)
  job.adjustments.row_in_use = row_in_use
  Form { ..Form(purpose, job), first, second }.apply(edit job)
  job.adjustments
}

test "an adjustment is refused if another has its amount and its reason" {
  purpose = each(stated, :new_adjustment(is_used: false), :adjustment(3))
  (amount, reason) =
    each(("+ ELİF, HE", "âh"), ("+elif he", "a\u{302}h\u{200f}"), ("-03", "üçler  gitti"))
  expect list_after(0, purpose, amount, reason) fails Refusal {
    field: :first,
    message: "You already have this adjustment.",
  }
}

test "the same worth isn't a repeat, and nor are the same letters with another sign or reason" {
  (amount, reason) =
    each(("+vav", "âh"), ("+6", "âh"), ("-elif he", "âh"), ("+he elif", "âh"), ("+elif he", "Âh"))
  list = list_after(2, :new_adjustment(is_used: false), amount, reason)
  expect list.entered.size == 4 and list.row_in_use == 2
}

test "an emptied amount removes its row, and no other goes out of use" {
  (in_use, reason) = each((0, ""), (1, "âh"), (2, ""), (3, "dîv çıktı"))
  list = list_after(in_use, :adjustment(2), each("", "0"))
  expect list.entered.map(kept => kept.reason) == ["âh", "dîv çıktı"]
  expect (list.in_use()?.reason else "") == reason
}
