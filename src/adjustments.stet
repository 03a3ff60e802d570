// The additions and subtractions that a verse may announce.
import ./letters { Name, Spelling, ValueTable, knows_all, worth }
import ./refusal { Refusal }

pub table Sign | symbol: Str | noun: Str     | verb: Str {
  plus         | "+"         | "addition"    | "added"
  minus        | "-"         | "subtraction" | "subtracted"
}

// A number that she states is added to the letters' total, or subtracted if it's negative.
pub type Number = Int where -9999 <= it <= 9999 and it != 0

// A spelled amount keeps no number, since it's worth what the table says at the time.
pub type Amount = number(Number) | spelled(Sign, Spelling)

pub data Adjustment { amount: Amount, reason: Text = "" }

// The adjustments have the same amount, and reasons that she couldn't tell apart.
pub fn Adjustment.is_same_as(self, other: Adjustment) -> Bool {
  @amount == other.amount and letters.visible_form(@reason) == letters.visible_form(other.reason)
}

pub fn Amount.sign(self) -> Sign {
  match self {
    :number(number) => if number > 0 { :plus } else { :minus }
    :spelled(sign, _) => sign
  }
}

// The names of its letters. A number has none.
pub fn Amount.names(self) -> List<Name> {
  if self is :spelled(_, names) { names } else { [] }
}

// Returns what it's worth without its sign, or none if it has an unknown letter.
pub fn Amount.magnitude(self, values: ValueTable) -> Int? {
  claim (result is not none) == is_known(values, self)
  claim if result is some(size) { size == effect(values, self).abs() }

  match self {
    :number(number) => number.abs()
    :spelled(_, names) => letters.sum_of(values, names)
  }
}

// Returns what the amount adds to a total, which is 0 if there's no amount, or none if it has an
// unknown letter.
pub fn effect_of(values: ValueTable, amount: Amount?) -> Int? {
  claim (result is not none) == is_known(values, amount)
  claim if result is some(added) { added == effect(values, amount) }

  stated = amount else return 0
  size = try stated.magnitude(values)
  if stated.sign() is :plus { size } else { -size }
}

pub spec fn is_known(values: ValueTable, amount: Amount?) -> Bool {
  if amount is some(:spelled(_, names)) { knows_all(values, names) } else { true }
}

// This means something only where `is_known` holds.
pub spec fn effect(values: ValueTable, amount: Amount?) -> Int {
  match amount {
    none => 0
    some(:number(number)) => number
    some(:spelled(:plus, names)) => worth(values, names)
    some(:spelled(:minus, names)) => -worth(values, names)
  }
}

// Her list. Row 0 is for no adjustment, and those that she has entered follow it.
pub data Adjustments {
  entered: List<Adjustment> = [],
  row_in_use: Size = 0,
  is_locked: Bool = false,
} where row_in_use <= entered.size

pub fn Adjustments.row_count(self) -> Size { @entered.size + 1 }

pub fn Adjustments.at_row(self, row: Size) -> read Adjustment? { @entered.get(row - 1) }

pub fn Adjustments.in_use(self) -> read Adjustment? { @at_row(@row_in_use) }

// The lock is as it was, and if it's on, so is the adjustment in use, or the lack of one.
pub spec fn keeps_locked(before: Adjustments, after: Adjustments) -> Bool {
  after.is_locked == before.is_locked and if before.is_locked { after.in_use() == before.in_use() }
}

pub spec fn is_protected(list: Adjustments, row: Int) -> Bool {
  row == 0 or (list.is_locked and row == list.row_in_use)
}

// Fails if a lock keeps the row in use from being edited or swapped for another.
pub fn Adjustments.check_row_in_use_unlocked(self) {
  if @is_locked {
    fail Refusal { message: "The adjustment is locked. To unlock it, press t and then l." }
  }
}

// A lock protects only the row in use, so the others can still be edited.
pub fn Adjustments.check_editable(self, row: Size) {
  claim fails == is_protected(self, row)

  if row == 0 {
    fail Refusal { message: "The first row can't be edited or removed." }
  }

  if row == @row_in_use { @check_row_in_use_unlocked() }
}

pub fn Adjustments.choose(edit self, row: Size) {
  require row <= @entered.size

  claim keeps_locked(old self, self) and @entered == old @entered
  claim fails == (old @is_locked and row != old @row_in_use)
  claim @row_in_use == if fails { old @row_in_use } else { row }

  if row != @row_in_use { @check_row_in_use_unlocked() }
  @row_in_use = row
}

// Removing the row in use puts the first row in use.
pub spec fn removes_row(before: Adjustments, after: Adjustments, row: Int) -> Bool {
  1 <= row <= before.entered.size
    and after.entered == before.entered.without(row - 1)
    and if row == before.row_in_use {
      after.row_in_use == 0
    } else {
      after.in_use() == before.in_use()
    }
}

pub fn Adjustments.remove(edit self, row: Size) {
  require row <= @entered.size

  claim keeps_locked(old self, self)
  claim fails == is_protected(old self, row)
  claim if fails { self == old self } else { removes_row(old self, self, row) }

  @check_editable(row)
  self = Adjustments {
    entered: @entered[..row - 1] + @entered[row..],
    row_in_use: if row == @row_in_use {
      0
    } else if row < @row_in_use {
      @row_in_use - 1
    } else {
      @row_in_use
    },
    is_locked: @is_locked,
  }
}
