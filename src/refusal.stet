// Why a change to the commission wasn't made, in words for the user.

pub type Field = first | second

// If the change came from a form, `field` is the one to correct, or the first if both are wrong.
pub data Refusal { message: Text, field: Field = :first }
