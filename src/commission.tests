import ./samples { commission_of, conquest, minus, plus, stating }

test "a line is exact in its own year only" {
  expect conquest().running_totals() == [436, 857]
  expect conquest().verdict() == :exact
  expect Commission { ..conquest(), year: 858 }.verdict() == :short(1)
  expect Commission { ..conquest(), year: 856 }.verdict() == :over(1)
  expect Commission { ..conquest(), year: none }.verdict() == :no_year
}

test "a stated addition or subtraction counts" {
  plus_three = stating(conquest(), :number(3))
  minus_three = stating(conquest(), :number(-3))
  expect plus_three.verdict() == :over(3) and minus_three.verdict() == :short(3)
  expect Commission { ..plus_three, year: 860 }.verdict() == :exact
  expect Commission { ..minus_three, year: 854 }.verdict() == :exact
}

test "an adjustment with no words isn't a chronogram" {
  job = stating(commission_of(857, []), each(plus("dad nun ze"), plus("hemze"), :number(857)))
  expect job.verdict() == :no_words
}

test "a line that would be exact without its unknown letter has no total" {
  job = commission_of(7, ["elif be", "hemze elif hemze", "cim"])
  expect job.verdict() == :unknown_letters and job.letter_total() is none
  expect job.running_totals() == [3] and job.unknown_letters() == ["hemze"]
}

test "only the chosen word of a place counts" {
  var job = commission_of(3, ["be / hemze / cim"])
  expect job.verdict() == :short(1) and job.unknown_letters().is_empty()
  job.places[0].chosen = 2
  expect job.verdict() == :exact
}

test "a spelled adjustment is worth its letters by the table as it stands, however much that is" {
  var job = stating(conquest(), plus("elif he"))
  expect job.total() == 863 and job.letter_total() == 857
  job.values["he"] = 7
  expect job.total() == 865
  expect stating(job, minus("gayın ".repeat(12))).total() == 857 - 12000
}

test "an adjustment's unknown letter leaves no total, though the words have theirs" {
  job = stating(conquest(), plus("hemze"))
  expect job.verdict() == :unknown_letters and job.total() is none and job.letter_total() == 857
  expect stating(commission_of(1, ["lâ hemze"]), plus("hemze x")).unknown_letters()
    == ["lâ", "hemze", "x"]
}
