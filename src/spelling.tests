// Which ways of typing a name, a phone or an address come to the same thing.
import unicode
import server/scenarios
import ./helpers/client { add_person, log_in, with_server }
import ./state { Details }

fn look_alike(one: Details, other: Details) -> Bool {
  one.marks().any(mark => other.marks().has(mark))
}

fn with_middle(middle: Str) -> Details { Details { name: "Ada{middle}Quill" } }

test "no character's case or form, and no space or punctuation, makes a name someone else's" {
  set_time_limit(2m)
  for code in 0..0x20000 {
    c = Char.of(u32(code)) else continue
    if unicode.category(c) is :unassigned { continue }

    typed = "{c}"
    for form in [unicode.upper(typed), unicode.lower(typed), unicode.nfkd(typed)] {
      if form != typed { expect look_alike(with_middle(typed), with_middle(form)) }
    }

    group = unicode.category(c).label[0]
    if group is 'Z' | 'P' | 'C' or unicode.is_default_ignorable(c) {
      expect look_alike(with_middle(typed), with_middle(""))
    }
  }
}

test "nothing that's typed for an apostrophe breaks a name's word" {
  for c in "'’‘`´ʼ′＇".chars { expect directory_key("O{c}Neil") == directory_key("ONeil") }
}

// Some of these are close, but each is a different name.
const names: List<Text> = [
  "Ada Quill",
  "Ida Quill",
  "Ada Quill 2",
  "Ayşe Yıldız",
  "İpek Işık",
  "Νίκος Βλάχος",
  "Jo Strauß",
  "José Núñez",
  "Pat O'Neil-Wren",
  "Пётр Ильин",
  "राम वर्मा",
  "रमा वर्मा",
  "山田 太郎",
  "山田 次郎",
]

type NameAt = Int where 0 <= it < 14

// What a keyboard, a word processor or a web page may do to a name.
type Habit =
  | capitals
  | small_letters
  | no_accents
  | loose_accents
  | wide_spaces
  | typeset
  | acute
  | hidden

type Habits = List<Habit> where it.size <= 3

fn Habit.retype(self, name: Str) -> Text {
  match self {
    :capitals => unicode.upper(name)
    :small_letters => unicode.lower(name)
    :no_accents => unicode.split_where(unicode.nfd(name), c => c is '\u{300}'..='\u{36f}').join("")
    :loose_accents => unicode.nfd(name)
    :wide_spaces => name.replace(" ", " \u{a0}")
    :typeset => name.replace("'", "’").replace("-", "\u{2011}")
    :acute => name.replace("'", "´")
    :hidden => "\u{202a}{name}\u{1f}\u{202c}"
  }
}

fn retyped(name: Str, habits: [Habit]) -> Text {
  var typed: Text = name
  for habit in habits { typed = habit.retype(typed) }
  typed
}

test "however two names are typed, one finds the other and holds it back just if they're the same" (
  at: NameAt,
  first: Habits,
  second: Habits,
) with scenarios {
  with_server(() => {
    owner = log_in("owner")
    ids = names.map(name => add_person(owner, retyped(name, first)))
    declined = add_person(owner, retyped(names[at], second))
    client.decline(owner, declined)
    found = owner.get("/people?name={retyped(names[at], second).percent_encode()}")
    for other, id in ids {
      expect owner.get("/people/{id}").contains(declined) == (other == at)
      expect found.contains(id) == names[other].starts_with(names[at])
    }
  })
}

// The numbers are close, but different.
table Phone | digits: Str  | is_whole: Bool {
  local     | "5550100"    | true
  next_door | "5550101"    | true
  with_area | "2075550100" | true
  too_short | "555010"     | false
  missing   | ""           | false
}

table Dialing | before: Str | between: Str | zero: Char {
  bare        | ""          | ""           | '0'
  spaced      | "+"         | " \u{a0}"    | '0'
  dashed      | "Tel. ("    | ")-"         | '0'
  full_width  | ""          | "・"         | '０'
  arabic      | "\u{200f}"  | ""           | '٠'
}

fn Dialing.write(self, phone: Phone) -> Text {
  digits = phone.digits.bytes.map(digit => {
    "{Char.of(u32(Int(@zero) + Int(digit - '0'))) else panic("a script has ten digits")}"
  })

  "{@before}{digits.join(@between)}"
}

// The last words are close too.
const surnames: List<Text> = ["Vane", "Devane", "O'Vane", "Vane Moss", "Yıldız"]
data Caller { surname: SurnameAt, habits: Habits, phone: Phone, dialing: Dialing }
type SurnameAt = Int where 0 <= it < 5

fn Caller.details(self, first_name: Str) -> Details {
  name = retyped("{first_name} {surnames[@surname]}", @habits)
  Details { name, phone: @dialing.write(@phone) }
}

test "two forms of a name look alike just if they share their last word and a whole phone number" (
  one: Caller,
  drawn: Caller,
) {
  // Drawn callers would seldom share both.
  other = Caller {
    ..drawn,
    surname: each(one.surname, drawn.surname),
    phone: each(one.phone, drawn.phone),
  }

  expect look_alike(one.details("Robert"), other.details("Bob J."))
    == (one.surname == other.surname and one.phone == other.phone and one.phone.is_whole)
}

// Something that a researcher may put in the email field. The addresses are close, but different.
table Piece   | typed: Str           | is_address: Bool {
  shared_box  | "r&ada@example.com"  | true
  joined_host | "ada@ex&ample.com"   | true
  longer_host | "ada@example.com.uk" | true
  ada         | "ada@example.com"    | true
  longer      | "nada@example.com"   | true
  shorter     | "ada@example.co"     | true
  dotted      | "n.ada@example.com"  | true
  irish       | "o'ada@example.com"  | true
  hyphened    | "jo-ada@example.com" | true
  blank       | ""                   | false
  dash        | "-"                  | false
  not_known   | "n/a"                | false
  remark      | "ask her assistant"  | false
  only_host   | "?@example.com"      | false
}

table Wrapping | before: Str | after: Str {
  bare         | ""          | ""
  header       | "Q, Ada <"  | ">"
  link         | "mailto:"   | ""
  quoted       | "'"         | "'"
  sentence     | "Work: "    | "."
  aside        | "(or "      | ")"
}

table Separator | typed: Str {
  comma         | ","
  semicolon     | "; "
  slash         | "/"
  line          | "\n"
  long_dash     | "—"
  ellipsis      | "…"
}

type Pieces = List<(Piece, Wrapping)> where it.size <= 3

fn with_email(name: state.Name, pieces: Pieces, separator: Separator) -> Details {
  parts = pieces.map(((piece, wrapping)) => "{wrapping.before}{piece.typed}{wrapping.after}")
  Details { name, email: parts.join(separator.typed) }
}

// In "n@example.com—r&ada@example.com", the & may be what ends the first address.
fn may_be_cut(mine: Pieces, theirs: Pieces, separator: Separator) -> Bool {
  separator is :long_dash | :ellipsis
    and mine.find_last_where(((piece, _)) => piece is :shared_box) is some(at)
    and mine[..at].any(((piece, _)) => piece.typed.has('@'))
    and theirs.any(((piece, _)) => piece is :ada)
}

test "two email fields look alike just if they share an address" (
  mine: Pieces,
  theirs: Pieces,
  separator: Separator,
) {
  is_shared = mine.any(((piece, _)) => piece.is_address and theirs.any(other => other.0 == piece))
  is_alike = look_alike(with_email("Ada", mine, separator), with_email("Bo", theirs, separator))
  is_unclear = may_be_cut(mine, theirs, separator) or may_be_cut(theirs, mine, separator)
  expect is_alike == is_shared or (is_alike and is_unclear)
}

test "a stray space doesn't hide an address" {
  (address, at) = ("ada@example.com", each(0..15))
  spaced = Details { name: "Bo", email: "{address[..at]} {address[at..]}" }
  expect look_alike(Details { name: "Ada", email: address }, spaced)
}

const before_an_address: List<Text> = [
  "",
  "or try ",
  "work—",
  "a–b–c–work–",
  "maybe…",
  "maybe...",
  "PA @ ",
  "pa@dock.test or ",
  "pa@dock.test&",
  "pa @ do&ck.test&",
]

const after_an_address: List<Text> = [
  "",
  " or ring her PA",
  "—work",
  "–work–a–b–c",
  "…ask first",
  "...ask first",
  " @ home",
  "&ask",
  "&pa@dock.test",
]

test "an address is found, and no other, whatever touches it and however its @ is spaced" {
  (before, after) = (each(before_an_address), each(after_an_address))
  addresses = Piece.all.filter(piece => piece.is_address)
  for own in addresses {
    for at in ["@", " @", "@ ", " \u{a0}@ "] {
      field = Details { name: "Bo", email: "{before}{own.typed.replace("@", at)}{after}" }
      for other in addresses {
        expect look_alike(field, Details { name: "Ada", email: other.typed }) == (own == other)
      }
    }
  }
}

test "a long dash may also be a hyphen that a word processor has changed" {
  (before, after) = (each(before_an_address), each(after_an_address))
  field = Details { name: "Bo", email: "{before}jo–ada@ex—ample.com{after}" }
  expect look_alike(field, Details { name: "Ada", email: "jo-ada@ex-ample.com" })
}

test "what may end an address may also be in one, any number of times" {
  address = each("a-b-c@d-e-f.com", "a...b@c...d.com", "a&b@mail.c&d&e.com")
  field = Details { name: "Bo", email: "or try {address.replace("-", "–")}, after 9" }
  expect look_alike(field, Details { name: "Ada", email: address })
}

test "text with no dot after its @ isn't an address" {
  remark = each("via PA @ head office", "p.a@HQ", "PA @HQ.", "PA@HQ…ask first", "PA@R&D—ask first")
  email = "{each("", "Try 9.30, ", "No. 2—")}{remark}{each("", "…", ", e.g. at 9")}"
  expect not look_alike(Details { name: "Xan", email }, Details { name: "Yul", email })
}
