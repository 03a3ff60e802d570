import ./commission { Amount }
import ./samples { commission_of, conquest }

test "a plain line's total and verdict" {
  expect line(conquest()) == "beldetün tayyibetün"
  expect total(conquest()) == "857" and verdict(conquest()) == "Exact"
  expect verdict(Commission { ..conquest(), year: 860 }) == "Not exact: 3 short"
  expect verdict(Commission { ..conquest(), year: 850 }) == "Not exact: 7 over"
  expect verdict(Commission { ..conquest(), year: none }) == "No year yet"
}

test "an adjustment is named in the total and in the verdict" {
  stated = Adjustment { amount: -7, reason: "yediler gitti" }
  job = Commission { ..conquest(), year: 850, adjustment: stated }
  expect total(job) == "857 - 7 = 850" and verdict(job) == "Exact, with a stated subtraction of 7"
  expect adjustment(stated) == "Stated subtraction of 7: yediler gitti"
}

test "no adjustment is left out of a verdict" (amount: Amount) {
  job = Commission { ..conquest(), adjustment: Adjustment { amount } }
  (side, kind) = if amount > 0 { ("over", "addition") } else { ("short", "subtraction") }
  expect verdict(job) == "Not exact: {amount.abs()} {side}, with a stated {kind} of {amount.abs()}"
  expect total(job).ends_with(" {amount.abs()} = {857 + amount}")
}

test "an unknown letter is a question mark, and so is any total that it's in" {
  job = Commission { ..commission_of(5, ["be hemze"]), adjustment: Adjustment { amount: 3 } }
  expect spelling(job.values, job.places[0].word()) == "be 2 + hemze ?"
  expect total(job) == "? + 3 = ?"
  expect verdict(job) == "No total, since the table has no value for hemze"
}

// A name like this comes from a hand edit of commission.json.
test "a letter whose name has a space isn't shown like two letters" {
  words: List<Word> = [
    Word { reading: "lâ", letters: ["lam elif"] },
    Word { reading: "lâ", letters: ["lam", "elif"] },
  ]
  expect distinct_title(Place { words, chosen: 0 }) == `lâ ("lam elif")`
  expect distinct_title(Place { words, chosen: 1 }) == "lâ (lam elif)"
}
