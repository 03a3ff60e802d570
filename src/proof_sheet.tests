import ./commission { Adjustment, Amount, Place, Word }
import ./letters { Value }
import ./samples { commission_of, conquest }

test "a whole sheet" {
  stated = Adjustment { amount: 3, reason: "üçler geldi" }
  job = Commission { ..conquest(), client: "Ayşe Hanım", year: 860, adjustment: stated }
  expect render(job) == """
    CHRONOGRAM PROOF SHEET

    Client  Ayşe Hanım
    Year    860
    Line    beldetün tayyibetün

    Word        Letter  Value  Word total  Running total

    beldetün    be          2                          2
                lam        30                         32
                dal         4                         36
                te        400         436            436

    tayyibetün  tı          9                        445
                ye         10                        455
                be          2                        457
                te        400         421            857

    Letters     857
    Adjustment  Stated addition of 3: üçler geldi
    Total       857 + 3 = 860
    Year        860
    Result      Exact, with a stated addition of 3

    """
}

fn cells(job: Commission) -> List<List<Text>> {
  render(job).lines().map(line => line.words().map(cell => Text(cell)))
}

test "an unknown letter has no value, and nothing after it has a running total" {
  job = commission_of(5, ["x: be hemze cim / dal"])
  expect cells(job).has(["hemze", "?", "?"]) and cells(job).has(["cim", "3", "?", "?"])
  expect cells(job).has(["Total", "?"])
  expect not render(job).contains("Exact") and not render(job).contains("dal")
}

test "a name can't add a line to the sheet" {
  job = Commission { ..conquest(), year: 1, client: "A\nResult  Exact" }
  expect cells(job).filter(row => row.first() == "Result")
    == [["Result", "Not", "exact:", "856", "over"]]
}

type Values = List<Value> where 1 <= it.size <= 6
type Words = List<Values> where 1 <= it.size <= 6

test "a client who adds up the sheet gets its total" (words: Words, amount: Amount) {
  var job = Commission { values: Map(), adjustment: Adjustment { amount } }
  for values in words {
    names = values.map(value => letters.Name("letter-{value}"))
    for at, name in names { job.values[name] = values[at] }
    job.places.push(Place {
      words: [Word { letters: ["unused"] }, Word { reading: "w", letters: names }],
      chosen: 1,
    })
  }

  var shown = List<Int>()
  for row in cells(job).filter(row => not row.has("Line")) {
    at = row.find_where(cell => cell.starts_with("letter-")) else continue
    shown.push(row[at + 1].to_int() else panic("a letter has no value"))
    expect row.last() == "{shown.sum()}"
  }

  expect shown == words.flat_map(values => values.map(value => Int(value)))
  expect cells(job).any(row => row.first() == "Total" and row.last() == "{shown.sum() + amount}")
}
