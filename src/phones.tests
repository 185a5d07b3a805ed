import ./helpers/typing { Habits, look_alike, retyped }
import ./state { Details }

// The numbers are close, but different.
table Phone | digits: Str  | is_whole: Bool {
  local     | "5550100"    | true
  next_door | "5550101"    | true
  with_area | "2075550100" | true
  too_short | "555010"     | false
  missing   | ""           | false
}

table Dialing | before: Str | between: Str | zero: Char {
  bare        | ""          | ""           | '0'
  spaced      | "+"         | " \u{a0}"    | '0'
  dashed      | "Tel. ("    | ")-"         | '0'
  full_width  | ""          | "・"         | '０'
  arabic      | "\u{200f}"  | ""           | '٠'
}

fn Dialing.write(self, phone: Phone) -> Text {
  digits = phone.digits.bytes.map(digit => {
    "{Char.of(u32(Int(@zero) + Int(digit - '0'))) else panic("a script has ten digits")}"
  })

  "{@before}{digits.join(@between)}"
}

// The last words are close too.
const surnames: List<Text> = ["Vane", "Devane", "O'Vane", "Vane Moss", "Yıldız"]
data Caller { surname: SurnameAt, habits: Habits, phone: Phone, dialing: Dialing }
type SurnameAt = Int where 0 <= it < 5

fn Caller.details(self, first_name: Str) -> Details {
  name = retyped("{first_name} {surnames[@surname]}", @habits)
  Details { name, phone: @dialing.write(@phone) }
}

test "two forms of a name look alike just if they share their last word and a whole phone number" (
  one: Caller,
  drawn: Caller,
) {
  // Drawn callers would seldom share both.
  other = Caller {
    ..drawn,
    surname: each(one.surname, drawn.surname),
    phone: each(one.phone, drawn.phone),
  }

  expect look_alike(one.details("Robert"), other.details("Bob J."))
    == (one.surname == other.surname and one.phone == other.phone and one.phone.is_whole)
}
