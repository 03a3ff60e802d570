// The state of the interface, and what the user can do to it.
import ./letters { ValueTable }

pub data App { values: ValueTable = letters.customary_table(), letter_row: Size = 0 }
