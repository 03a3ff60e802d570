import ./adjustments { Amount, Number, Sign }
import ./commission { Place, Year }
import ./letters { Name, Value }
import ./model
import ./samples { commission_of, conquest, minus, ninth_of_march, plain_pieces, plus, stating }
import ./bidi_model { LineDirection, unmarked }

test "a whole sheet" {
  job = Commission { ..conquest(), client: "Ayşe Hanım", year: 860 }
  expect render(stating(job, :number(3), "üçler geldi"), ninth_of_march) == """
    CHRONOGRAM PROOF SHEET
    Issued 9 March 2027

    Client  Ayşe Hanım
    Year    860
    Line    beldetün tayyibetün

    Word        Letter  Value  Word total  Running total

    beldetün    be          2                          2
                lam        30                         32
                dal         4                         36
                te        400         436            436

    tayyibetün  tı          9                        445
                ye         10                        455
                be          2                        457
                te        400         421            857

    Letters     857
    Adjustment  Stated addition of 3: üçler geldi
    Total       857 + 3 = 860
    Year        860
    Result      Exact, with a stated addition of 3

    """
}

fn cells(job: Commission) -> List<List<Text>> {
  render(job, ninth_of_march).lines().map(line => line.words().map(cell => Text(cell)))
}

test "an unknown letter has no value, and nothing after it has a running total" {
  job = commission_of(5, ["x: be hemze cim / dal"])
  expect cells(job).has(["hemze", "?", "?"]) and cells(job).has(["cim", "3", "?", "?"])
  expect cells(job).has(["Total", "?"])
  expect not render(job, ninth_of_march).contains("Exact")
    and not render(job, ninth_of_march).contains("dal")
}

test "a spelled adjustment follows the words, letter by letter" {
  job = stating(Commission { ..conquest(), year: 863 }, plus("elif he"), "âh")
  expect render(job, ninth_of_march).ends_with("""
                te        400         421            857

    (added)     elif        1
                he          5           6

    Letters     857
    Adjustment  Stated addition of 6 (elif he): âh
    Total       857 + 6 = 863
    Year        863
    Result      Exact, with a stated addition of 6

    """)
}

test "an adjustment's unknown letter has no value, and the sheet isn't exact" {
  job = stating(Commission { ..conquest(), year: 851 }, minus("hemze vav"))
  expect cells(job).has(["(subtracted)", "hemze", "?"]) and cells(job).has(["vav", "6", "?"])
  expect cells(job).has(["Letters", "857"]) and not render(job, ninth_of_march).contains("Exact")
}

test "a name can't add a line to the sheet" {
  job = Commission { ..conquest(), year: 1, client: "A\nResult  Exact" }
  expect cells(job).filter(row => row.first() == "Result")
    == [["Result", "Not", "exact:", "856", "over"]]
}

test "a pasted name or reading prints cleanly" {
  var job = Commission { ..conquest(), client: "\u{200e}Ayşe\tHanım" }
  job.places[0].words[0].reading = "\u{202b}بلدة\u{202c}"
  expect cells(job).has(["Client", "Ayşe", "Hanım"])
  expect cells(job).has(["\u{200e}Line", "\u{2068}بلدة", "tayyibetün\u{2069}"])
}

test "a pasted direction mark doesn't bring the sheet's own" {
  var job = conquest()
  job.places[0].words[0].reading = "\u{202e}beldetün"
  expect render(job, ninth_of_march) == render(conquest(), ninth_of_march)
}

// Pieces of pasted text, and what the client should see of each. A joiner or a non-joiner is
// invisible too, but it shapes the letters beside it.
const pasted_pieces: List<(Text, Text)> = [
  ("â", "â"),
  ("ه", "ه"),
  ("ه\u{200c}ها", "ه\u{200c}ها"),
  ("ه\u{200d}", "ه\u{200d}"),
  (" ", " "),
  ("\t", " "),
  ("\n", " "),
  ("\u{2028}", " "),
  ("\u{61c}", ""),
  ("\u{200e}", ""),
  ("\u{200f}", ""),
  ("\u{202a}\u{202b}\u{202c}\u{202d}\u{202e}", ""),
  ("\u{2066}\u{2067}\u{2068}\u{2069}", ""),
  ("\x1b", "\u{fffd}"),
]

// The sheet with this text wherever she may write freely.
fn sheet_with(text: Str) -> Text {
  job = Commission {
    ..conquest(),
    client: text,
    places: [Place { words: [Word { reading: text, letters: ["be"] }] }],
  }

  render(stating(job, :number(3), text), ninth_of_march)
}

test "free text prints as it looks, wherever it is on the sheet" (choices: List<u8>) {
  pieces = choices.map(choice => pasted_pieces[choice % pasted_pieces.size])
  pasted = "<{pieces.map(piece => piece.0).join("")}>"
  seen = "<{pieces.map(piece => piece.1).join("")}>"
  expect sheet_with(pasted) == sheet_with(seen)
  expect sheet_with(pasted).count(seen) == 4  // The reading is in the heading too.
}

// Arabic letters, words, a digit and a ligature, and then Hebrew and Old Turkic.
const turning_pieces: List<Text> = [
  "\u{628}",
  "\u{62f} \u{6ad}",
  "\u{663}",
  "\u{fefb}",
  "\u{5d0}",
  "\u{10c00}",
]

type Choices = List<u8> where 1 <= it.size <= 3

// A sheet with drawn text in every cell that she can write in. The last letter is unknown.
fn sheet_of(choices: [Choices; 5], pieces: [Text]) -> Text {
  texts = choices[..].map(drawn => drawn.map(choice => pieces[choice % pieces.size]).join(""))
  [client, reading, reason, known, unknown] = texts[..] else panic("there are five texts")
  job = Commission {
    client,
    values: Map.of_pairs<Name, Value>([(known, 30), ("be", 2)]),
    places: [
      Place { words: [Word { reading, letters: [known, "be"] }] },
      Place { words: [Word { reading, letters: ["be", known] }] },
      Place { words: [Word { letters: [known, unknown] }] },
    ],
  }

  render(stating(job, :spelled(:minus, [known]), reason), ninth_of_march)
}

test "in any script, a viewer leaves each cell in its place, and orders it as it would alone" (
  choices: [Choices; 5],
) {
  for line in sheet_of(choices, plain_pieces + turning_pieces).lines() {
    in_place = unmarked(line).split_text("  ").map(padded => {
      cell = padded.trim_start()
      " ".repeat(padded.size - cell.size) + bidi_model.view(cell, :guessed)
    })

    for direction in LineDirection.all {
      expect bidi_model.view(line, direction) == in_place.join("  ")
    }
  }
}

test "a sheet with no right-to-left text has no marks" (choices: [Choices; 5]) {
  for sheet in [sheet_of(choices, plain_pieces), sheet_with("sene \u{668}\u{665}\u{667}")] {
    expect sheet == unmarked(sheet)
  }
}

type Values = List<Value> where 1 <= it.size <= 6
type Words = List<Values> where 1 <= it.size <= 6

test "a client who adds up the sheet gets its total" (words: Words, amount: Number) {
  var job = stating(Commission { values: Map() }, :number(amount))
  for values in words {
    names = values.map(value => letters.Name("letter-{value}"))
    for at, name in names { job.values[name] = values[at] }
    job.places.push(Place {
      words: [Word { letters: ["unused"] }, Word { reading: "w", letters: names }],
      chosen: 1,
    })
  }

  var shown = List<Int>()
  for row in cells(job).filter(row => not row.has("Line")) {
    at = row.find_where(cell => cell.starts_with("letter-")) else continue
    shown.push(row[at + 1].to_int() else panic("a letter has no value"))
    expect row.last() == "{shown.sum()}"
  }

  expect shown == words.flat_map(values => values.map(value => Int(value)))
  expect cells(job).any(row => row.first() == "Total" and row.last() == "{shown.sum() + amount}")
}

// The sheet's lines, with single spaces between their cells. No word here has a reading.
fn expected_lines(job: Commission) -> List<Text> {
  words = model.words_of(job)
  var lines: List<Text> = [
    "CHRONOGRAM PROOF SHEET",
    "Issued 9 March 2027",
    "Year {model.shown(job.year)}",
    "Line{words.map(word => " {word.letters.join("-")}").join("")}",
    "Word Letter Value Word total Running total",
  ]

  var so_far = List<Name>()
  for word in words {
    for at, name in word.letters {
      so_far.push(name)
      var row: List<Text> = [name, model.shown(job.values.get(name))]
      if at == 0 { row.insert(0, word.letters.join("-")) }
      if at + 1 == word.letters.size { row.push(model.shown(model.sum(job, word.letters))) }
      lines.push("{row.join(" ")} {model.shown(model.sum(job, so_far))}")
    }
  }

  if model.stated(job) is some(used) {
    for at, name in used.names {
      var row: List<Text> = [name, model.shown(job.values.get(name))]
      if at == 0 {
        row.insert(0, if used.is_subtracted { "(subtracted)" } else { "(added)" })
      }

      if at + 1 == used.names.size { row.push(model.shown(used.size)) }
      lines.push(row.join(" "))
    }
  }

  lines + [
    "Letters {model.shown(model.letter_total(job))}",
    "Adjustment {model.shown_adjustment(job)}",
    "Total {model.shown_total(job)}",
    "Year {model.shown(job.year)}",
    "Result {model.shown_verdict(job)}",
  ]
}

type Letter = elif | be | cim | dal | he | vav
type DrawnWord = List<Letter> where 1 <= it.size <= 4
type DrawnPlace = List<DrawnWord> where 1 <= it.size <= 3
type DrawnLine = List<(DrawnPlace, u8)> where it.size <= 4
type DrawnAmount = number(Number) | spelled(Sign, DrawnWord)

fn DrawnAmount.amount(self) -> Amount {
  match self {
    :number(number) => :number(number)
    :spelled(sign, word) => :spelled(sign, word.map(letter => Name(letter.name)))
  }
}

// The table has a value for every Letter but vav.
fn drawn_commission(line: DrawnLine, values: [Value; 5], amount: DrawnAmount?) -> Commission {
  job = Commission {
    values: Map.of(Letter.all[..5], letter => (Name(letter.name), values[Int(letter)])),
    places: line.map(((words, choice)) => Place {
      words: words.map(word => samples.word(word.map(letter => letter.name).join(" "))),
      chosen: choice % words.size,
    }),
  }

  if amount is some(drawn) { stating(job, drawn.amount()) } else { job }
}

test "every cell of the sheet agrees with a plain count" (
  line: DrawnLine,
  values: [Value; 5],
  amount: DrawnAmount?,
  any_year: Year,
) {
  drawn = drawn_commission(line, values, amount)

  // The year that the line would make if an unknown letter were counted as zero.
  var lenient = copy drawn
  lenient.values["vav"] = 0
  lenient.places.push(Place { words: [samples.word("vav")] })  // so that an empty line has a total
  tempting = model.total(lenient) else panic("every letter has a value")
  for year in [none, any_year, Year.of(tempting - 1), Year.of(tempting), Year.of(tempting + 1)] {
    job = Commission { ..drawn, year }
    expect cells(job).filter(row => not row.is_empty()).map(row => row.join(" "))
      == expected_lines(job)
  }
}
