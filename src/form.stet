// The small forms in which something is typed, and what each does to the commission.
import unicode
import ./commission { Commission, Place, Spelling, Word }
import ./letters
import ./wording { Spot }

pub type Purpose = new_place(at: Size) | alternative(place: Size) | word(Spot)

// Every form has two fields at most. `problem` says why it was refused.
pub data Form { purpose: Purpose, first: Text = "", second: Text = "", problem: Text = "" }

pub data Refusal { message: Text }

// A form that changes something starts with what's there now.
pub fn Form.new(purpose: Purpose, job: Commission) -> Form {
  match purpose {
    :new_place(_) | :alternative(_) => Form { purpose }
    :word(spot) => {
      word = job.places[spot.place].words[spot.word]
      Form { purpose, first: word.letters.join(" "), second: word.reading }
    }
  }
}

// A letter that the table lacks is accepted, since she may give it a value later.
pub fn Form.typed_word(self) -> Word {
  spelling = Spelling.of(letters.parse_names(@first))
    else fail Refusal { message: "A word needs at least one letter." }
  Word { reading: unicode.trim(@second), letters: spelling }
}

pub fn Form.apply(self, edit job: Commission) {
  claim if fails { identical(job, old job) }

  match @purpose {
    :new_place(at) => job.places.insert(at, Place { words: [@typed_word()] })
    :alternative(at) => job.places[at].words.push(@typed_word())
    :word(spot) => job.places[spot.place].words[spot.word] = @typed_word()
  }
}
