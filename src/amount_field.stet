// An adjustment's amount as it's typed in a form, such as +3 or -elif he.
import unicode
import ./adjustments { Amount, Number, Sign }
import ./letters { Name, Spelling }
import ./refusal { Refusal }

pub fn as_typed(amount: Amount) -> Text {
  match amount {
    :number(number) => "{amount.sign().symbol}{number.abs()}"
    :spelled(sign, names) => "{sign.symbol}{names.join(" ")}"
  }
}

fn split_sign(field: Str) -> (Sign?, List<Name>) {
  typed = letters.visible_form(field)
  if typed.strip_prefix("+") is some(rest) { return (:plus, letters.parse_names(rest)) }
  if typed.strip_prefix("-") is some(rest) { return (:minus, letters.parse_names(rest)) }
  (none, letters.parse_names(typed))
}

fn starts_with_digit(names: [Name]) -> Bool {
  names.first()?.char_list().first() is some(char) and unicode.is_digit(char)
}

const bad_number = Refusal { message: "The amount has to be a whole number from -9999 to +9999." }

// An empty amount, or 0, means that there's no adjustment.
pub fn parse_amount(field: Str) -> Amount? {
  claim match number_in(field) {
    some(0) => succeeds and result is none
    some(number) => succeeds == (-9999 <= number <= 9999)
      and if succeeds { result is some(:number(kept)) and kept == number }
    none if unicode.trim(field).is_empty() => succeeds and result is none
    none => succeeds == is_spelled(field)
      and if succeeds {
        result is some(:spelled(sign, names)) and split_sign(field) == (sign, names)
      }
  }

  typed = unicode.trim(field)
  if typed.is_empty() or typed.to_int() == 0 { return none }
  if typed.to_int() is some(number) { return :number(Number.of(number) else fail bad_number) }

  (sign, names) = split_sign(field)
  if starts_with_digit(names) { fail bad_number }
  if sign is some(given) and Spelling.of(names) is some(spelling) {
    return :spelled(given, spelling)
  }

  fail Refusal { message: "The amount has to be a number, or + or - and then letters." }
}

pub spec fn number_in(field: Str) -> Int? { unicode.trim(field).to_int() }

// The field has a sign, and then names that don't start like a number.
spec fn is_spelled(field: Str) -> Bool {
  split_sign(field) is (some(_), names) and names.size > 0 and not starts_with_digit(names)
}
