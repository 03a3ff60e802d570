// Finding and changing the words of a line.
import ./commission { Place }

// Where a word is: its place in the line, and its position among that place's words.
pub data Spot { place: Size, word: Size }

// Every word, in the order that the worksheet lists them.
pub fn spots(places: [Place]) -> List<Spot> {
  var all = List<Spot>()
  for at, place in places {
    for word in 0..place.words.size { all.push(Spot { place: at, word }) }
  }

  all
}
