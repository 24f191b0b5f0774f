// What the player has written in one cell.
import json { Json }
import ./digits { Digits }
import ./hive { Digit }

// `notes` has the digits that the player hasn't ruled out. They're kept under an entry, so that
// they come back if it's erased.
pub data Mark { entry: Digit? = none, notes: Digits }
  where not notes.is_empty() and (entry is none or notes.has(entry else 0))

Mark is Json

pub type Edit = enter(Digit) | rule_out_or_in(Digit) | erase

// What the cell could hold, going by this mark. Ruling out all digits but one fills the cell too.
pub fn Mark.digits(self) -> Digits {
  if @entry is some(digit) { Digits.only(digit) } else { @notes }
}

pub fn Mark.is_filled(self) -> Bool { @digits().single() is not none }

pub fn limits_of(marks: [Mark]) -> List<Digits> { marks.map(mark => mark.digits()) }

// `widest` has every digit that fits the cell's line, and any other is refused.
pub fn Mark.edited(self, change: Edit, widest: Digits) -> Mark {
  // Ruling out one of an open cell's digits leaves just the others.
  claim if change is :rule_out_or_in(digit)
      and widest.has(digit)
      and @notes.has(digit)
      and not @is_filled() {
    result.digits() == @digits().without(Digits.only(digit))
  }

  match change {
    :enter(digit) if widest.has(digit) => Mark { entry: digit, notes: @notes.plus(digit) }
    :rule_out_or_in(digit) if widest.has(digit) => @toggled(digit)
    :erase if @entry is not none and @notes.size() > 1 => Mark { notes: @notes }
    :erase => Mark { notes: widest }
    else => self
  }
}

fn Mark.toggled(self, digit: Digit) -> Mark {
  if not @notes.has(digit) { return Mark { entry: @entry, notes: @notes.plus(digit) } }

  notes = @notes.without(Digits.only(digit))
  if notes.is_empty() { return self }
  Mark { entry: if @entry == digit { none } else { @entry }, notes }
}
