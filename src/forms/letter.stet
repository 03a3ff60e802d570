// The forms that add or edit a letter of the value table.
part of form

// The name can't be another letter's, since that one's value would be lost.
fn Form.typed_letter(self, values: ValueTable) -> (Name, Value) {
  [name] = @typed_names() else fail Refusal { message: "A letter's name is one word." }
  if values.has(name) and @purpose != :letter(name) {
    fail Refusal { message: "The table already has {name}." }
  }

  if unicode.trim(@second).to_int() is some(number) and Value.of(number) is some(value) {
    return (name, value)
  }

  fail Refusal { field: :second, message: "The value has to be a whole number from 0 to 9999." }
}

fn Form.add_letter(self, edit values: ValueTable) {
  (name, value) = @typed_letter(values)
  values[name] = value
}

// The table is built again, so that a letter that's renamed keeps its position.
fn Form.edit_letter(self, edit values: ValueTable, old_name: Name) {
  entry = @typed_letter(values)
  values =
    Map.of_pairs(values.map((name, value) => if name == old_name { entry } else { (name, value) }))
}

// The rest of this file is for the claims of `Form.apply`.

// Only the letter that's being edited can lose its value.
spec fn keeps_other_values(form: Form, before: ValueTable, after: ValueTable) -> Bool {
  every name, value in before { form.purpose == :letter(name) or after.get(name) == value }
}

// No letter gets a value that she didn't type, so an unknown one can't slip in as zero.
spec fn invents_no_value(form: Form, before: ValueTable, after: ValueTable) -> Bool {
  every name, value in after {
    before.get(name) == value or (form.typed_names() == [name] and number_in(form.second) == value)
  }
}

// It's a letter's form, with one name that no other letter has.
spec fn names_a_free_letter(form: Form, values: ValueTable) -> Bool {
  form.purpose is :new_letter | :letter(_)
    and form.typed_names() is [name]
    and (form.purpose == :letter(name) or not values.has(name))
}
