// Which ways of typing a name or a phone come to the same thing.
import unicode
import server/scenarios
import ./helpers/client { add_person, log_in, with_server }
import ./helpers/typing { Habits, look_alike, retyped }
import ./state { Details }

fn with_middle(middle: Str) -> Details { Details { name: "Ada{middle}Quill" } }

test "no character's case or form, and no space or punctuation, makes a name someone else's" {
  set_time_limit(2m)
  for code in 0..0x20000 {
    c = Char.of(u32(code)) else continue
    if unicode.category(c) is :unassigned { continue }

    typed = "{c}"
    for form in [unicode.upper(typed), unicode.lower(typed), unicode.nfkd(typed)] {
      if form != typed { expect look_alike(with_middle(typed), with_middle(form)) }
    }

    group = unicode.category(c).label[0]
    if group is 'Z' | 'P' | 'C' or unicode.is_default_ignorable(c) {
      expect look_alike(with_middle(typed), with_middle(""))
    }
  }
}

test "nothing that's typed for an apostrophe breaks a name's word" {
  for c in "'’‘`´ʼ′＇".chars { expect directory_key("O{c}Neil") == directory_key("ONeil") }
}

// Some of these are close, but each is a different name.
const names: List<Text> = [
  "Ada Quill",
  "Ida Quill",
  "Ada Quill 2",
  "Ayşe Yıldız",
  "İpek Işık",
  "Νίκος Βλάχος",
  "Jo Strauß",
  "José Núñez",
  "Pat O'Neil-Wren",
  "Пётр Ильин",
  "राम वर्मा",
  "रमा वर्मा",
  "山田 太郎",
  "山田 次郎",
]

type NameAt = Int where 0 <= it < 14

test "however two names are typed, one finds the other and holds it back just if they're the same" (
  at: NameAt,
  first: Habits,
  second: Habits,
) with scenarios {
  with_server(() => {
    owner = log_in("owner")
    ids = names.map(name => add_person(owner, retyped(name, first)))
    declined = add_person(owner, retyped(names[at], second))
    client.decline(owner, declined)
    found = owner.get("/people?name={retyped(names[at], second).percent_encode()}")
    for other, id in ids {
      expect owner.get("/people/{id}").contains(declined) == (other == at)
      expect found.contains(id) == names[other].starts_with(names[at])
    }
  })
}

// The numbers are close, but different.
table Phone | digits: Str  | is_whole: Bool {
  local     | "5550100"    | true
  next_door | "5550101"    | true
  with_area | "2075550100" | true
  too_short | "555010"     | false
  missing   | ""           | false
}

table Dialing | before: Str | between: Str | zero: Char {
  bare        | ""          | ""           | '0'
  spaced      | "+"         | " \u{a0}"    | '0'
  dashed      | "Tel. ("    | ")-"         | '0'
  full_width  | ""          | "・"         | '０'
  arabic      | "\u{200f}"  | ""           | '٠'
}

fn Dialing.write(self, phone: Phone) -> Text {
  digits = phone.digits.bytes.map(digit => {
    "{Char.of(u32(Int(@zero) + Int(digit - '0'))) else panic("a script has ten digits")}"
  })

  "{@before}{digits.join(@between)}"
}

// The last words are close too.
const surnames: List<Text> = ["Vane", "Devane", "O'Vane", "Vane Moss", "Yıldız"]
data Caller { surname: SurnameAt, habits: Habits, phone: Phone, dialing: Dialing }
type SurnameAt = Int where 0 <= it < 5

fn Caller.details(self, first_name: Str) -> Details {
  name = retyped("{first_name} {surnames[@surname]}", @habits)
  Details { name, phone: @dialing.write(@phone) }
}

test "two forms of a name look alike just if they share their last word and a whole phone number" (
  one: Caller,
  drawn: Caller,
) {
  // Drawn callers would seldom share both.
  other = Caller {
    ..drawn,
    surname: each(one.surname, drawn.surname),
    phone: each(one.phone, drawn.phone),
  }

  expect look_alike(one.details("Robert"), other.details("Bob J."))
    == (one.surname == other.surname and one.phone == other.phone and one.phone.is_whole)
}
