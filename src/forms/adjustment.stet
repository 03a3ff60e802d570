// The forms that add or edit an adjustment.
part of form

// As with a word's letters, the amount is only read if she has changed it.
pub fn Form.typed_adjustment(self) -> Adjustment? {
  claim if @original_amount is some(amount) and @first == as_typed(amount) {
    succeeds and result?.amount == amount
  } else if parse_amount(@first) returns typed {
    succeeds and result?.amount == typed
  } else {
    fails
  }

  reason = unicode.trim(@second)
  if @original_amount is some(amount) and @first == as_typed(amount) {
    return Adjustment { amount, reason }
  }

  Adjustment { amount: try parse_amount(@first), reason }
}

fn Form.add_adjustment(self, edit list: Adjustments, is_used: Bool) {
  typed = @typed_adjustment() else return
  if is_used { list.check_row_in_use_unlocked() }
  check_is_unlisted(list, typed)
  list.entered.push(typed)
  if is_used { list.row_in_use = list.entered.size }
}

fn Form.edit_adjustment(self, edit list: Adjustments, row: Size) {
  list.check_editable(row)
  typed = @typed_adjustment() else return list.remove(row)
  if not list.entered[row - 1].is_same_as(typed) { check_is_unlisted(list, typed) }
  list.entered[row - 1] = typed
}

fn check_is_unlisted(list: Adjustments, typed: Adjustment) {
  if list.entered.any(other => other.is_same_as(typed)) {
    fail Refusal { message: "You already have this adjustment." }
  }
}

// The rest of this file is for the claims of `Form.apply`.

// The list gets just the adjustment that she typed, unless a lock or a repeat stops it.
spec fn adds_adjustment(
  form: Form,
  is_used: Bool,
  before: Adjustments,
  after: Adjustments,
  is_accepted: Bool,
) -> Bool {
  if form.typed_adjustment() returns typed {
    added = typed else return is_accepted and after == before
    if has_adjustment(before, added) or (is_used and before.is_locked) { return not is_accepted }
    is_accepted
      and after.entered == before.entered + [added]
      and after.row_in_use == if is_used { before.entered.size + 1 } else { before.row_in_use }
  } else {
    not is_accepted
  }
}

// The row becomes just what she typed, unless it's protected or would be a new repeat.
spec fn edits_adjustment(
  form: Form,
  row: Size,
  before: Adjustments,
  after: Adjustments,
  is_accepted: Bool,
) -> Bool {
  if not is_protected(before, row) and form.typed_adjustment() returns typed {
    edited = typed else return is_accepted and adjustments.removes_row(before, after, row)
    was = before.entered.get(row - 1) else return false
    if has_adjustment(before, edited) and not was.is_same_as(edited) { return not is_accepted }
    is_accepted
      and after.entered == before.entered.with_item_at(row - 1, edited)
      and after.row_in_use == before.row_in_use
  } else {
    not is_accepted
  }
}

spec fn has_adjustment(list: Adjustments, typed: Adjustment) -> Bool {
  any other in list.entered { other.is_same_as(typed) }
}
