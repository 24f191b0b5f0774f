// How the page speaks of the members, their questions and their numbers.
import ./comb { Cell, longest_line }
import ./digits { Digits }
import ./hive { Digit, Member, Question }

// They're in alphabetical order, so that a name says roughly where to look in the comb.
const names: List<Text> = [
  "Ada", "Bea", "Cy", "Dot", "Eve", "Fay", "Gia", "Hana", "Ida", "Ivy", "Jo", "Kit", "Lee",
  "Lu", "Mae", "Meg", "Nell", "Nia", "Ola", "Pam", "Pip", "Quin", "Ray", "Rue", "Sam", "Sol",
  "Tam", "Tess", "Uma", "Val", "Viv", "Wren", "Wyn", "Xia", "Yas", "Zia", "Zoe",
]

pub fn name(cell: Cell) -> Str { names[cell] }

table plural(digit: Digit) -> Str {
  0    => "zeros"
  1    => "ones"
  2    => "twos"
  3    => "threes"
  4    => "fours"
  5    => "fives"
  else => "sixes"
}

// The one word that's written in a cell.
pub fn keyword(question: Question) -> Str {
  match question {
    :odd => "odd"
    :larger => "larger"
    :equal(digit) => plural(digit)
  }
}

// What a member counts. `owner` is "mine" when she's speaking, and "hers" otherwise.
pub fn subject(question: Question, owner: Str) -> Text {
  match question {
    :odd => "odd numbers"
    :larger => "numbers larger than {owner}"
    :equal(digit) => plural(digit)
  }
}

pub fn describe(member: Member) -> Text {
  "counts the {subject(member.question, "hers")} to the {member.direction.label}"
}

// Digits as they fit in a cell, such as "2", "0–3" or "0, 2–4".
pub fn brief(digits: Digits) -> Text {
  var text = ""
  for digit in digits.list() {
    follows = digit > 0 and digits.has(digit - 1)
    is_followed = digit < longest_line and digits.has(digit + 1)
    if not follows {
      text.add(if text.is_empty() { "{digit}" } else { ", {digit}" })
    }

    if follows and not is_followed { text.add("–{digit}") }
  }

  text
}

// Digits as they go in a sentence, such as "2", "1 or 2", "between 0 and 3" or "0, 2 or 3".
pub fn spoken(digits: Digits) -> Text {
  all = digits.list()
  if all is [low, _, .., high] and high - low + 1 == all.size { return "between {low} and {high}" }
  series(all.map(digit => "{digit}"), "or")
}

// A list such as "Ada, Bea and Cy".
pub fn series(items: [Text], conjunction: Str) -> Text {
  if items.size < 2 { return items.join("") }
  "{items[..items.size - 1].join(", ")} {conjunction} {items[items.size - 1]}"
}
