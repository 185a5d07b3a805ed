import ./helpers/typing { look_alike }
import ./state { Details }

// Something that a researcher may put in the email field. The addresses are close, but different.
table Piece   | typed: Str           | is_address: Bool {
  shared_box  | "r&ada@example.com"  | true
  joined_host | "ada@ex&ample.com"   | true
  longer_host | "ada@example.com.uk" | true
  ada         | "ada@example.com"    | true
  longer      | "nada@example.com"   | true
  shorter     | "ada@example.co"     | true
  dotted      | "n.ada@example.com"  | true
  irish       | "o'ada@example.com"  | true
  hyphened    | "jo-ada@example.com" | true
  blank       | ""                   | false
  dash        | "-"                  | false
  not_known   | "n/a"                | false
  remark      | "ask her assistant"  | false
  only_host   | "?@example.com"      | false
}

table Wrapping | before: Str | after: Str {
  bare         | ""          | ""
  header       | "Q, Ada <"  | ">"
  link         | "mailto:"   | ""
  quoted       | "'"         | "'"
  sentence     | "Work: "    | "."
  aside        | "(or "      | ")"
}

table Separator | typed: Str {
  comma         | ","
  semicolon     | "; "
  slash         | "/"
  line          | "\n"
  long_dash     | "—"
  ellipsis      | "…"
}

type Pieces = List<(Piece, Wrapping)> where it.size <= 3

fn with_email(name: state.Name, pieces: Pieces, separator: Separator) -> Details {
  parts = pieces.map(((piece, wrapping)) => "{wrapping.before}{piece.typed}{wrapping.after}")
  Details { name, email: parts.join(separator.typed) }
}

// In "n@example.com—r&ada@example.com", the & may be what ends the first address.
fn may_be_cut(mine: Pieces, theirs: Pieces, separator: Separator) -> Bool {
  separator is :long_dash | :ellipsis
    and mine.find_last_where(((piece, _)) => piece is :shared_box) is some(at)
    and mine[..at].any(((piece, _)) => piece.typed.has('@'))
    and theirs.any(((piece, _)) => piece is :ada)
}

test "two email fields look alike just if they share an address" (
  mine: Pieces,
  theirs: Pieces,
  separator: Separator,
) {
  is_shared = mine.any(((piece, _)) => piece.is_address and theirs.any(other => other.0 == piece))
  is_alike = look_alike(with_email("Ada", mine, separator), with_email("Bo", theirs, separator))
  is_unclear = may_be_cut(mine, theirs, separator) or may_be_cut(theirs, mine, separator)
  expect is_alike == is_shared or (is_alike and is_unclear)
}

test "a stray space doesn't hide an address" {
  (address, at) = ("ada@example.com", each(0..15))
  spaced = Details { name: "Bo", email: "{address[..at]} {address[at..]}" }
  expect look_alike(Details { name: "Ada", email: address }, spaced)
}

const before_an_address: List<Text> = [
  "",
  "or try ",
  "work—",
  "a–b–c–work–",
  "maybe…",
  "maybe...",
  "PA @ ",
  "pa@dock.test or ",
  "pa@dock.test&",
  "pa @ do&ck.test&",
]

const after_an_address: List<Text> = [
  "",
  " or ring her PA",
  "—work",
  "–work–a–b–c",
  "…ask first",
  "...ask first",
  " @ home",
  "&ask",
  "&pa@dock.test",
]

test "an address is found, and no other, whatever touches it and however its @ is spaced" {
  (before, after) = (each(before_an_address), each(after_an_address))
  addresses = Piece.all.filter(piece => piece.is_address)
  for own in addresses {
    for at in ["@", " @", "@ ", " \u{a0}@ "] {
      field = Details { name: "Bo", email: "{before}{own.typed.replace("@", at)}{after}" }
      for other in addresses {
        expect look_alike(field, Details { name: "Ada", email: other.typed }) == (own == other)
      }
    }
  }
}

test "a long dash may also be a hyphen that a word processor has changed" {
  (before, after) = (each(before_an_address), each(after_an_address))
  field = Details { name: "Bo", email: "{before}jo–ada@ex—ample.com{after}" }
  expect look_alike(field, Details { name: "Ada", email: "jo-ada@ex-ample.com" })
}

test "what may end an address may also be in one, any number of times" {
  address = each("a-b-c@d-e-f.com", "a...b@c...d.com", "a&b@mail.c&d&e.com")
  field = Details { name: "Bo", email: "or try {address.replace("-", "–")}, after 9" }
  expect look_alike(field, Details { name: "Ada", email: address })
}

test "text with no dot after its @ isn't an address" {
  remark = each("via PA @ head office", "p.a@HQ", "PA @HQ.", "PA@HQ…ask first", "PA@R&D—ask first")
  email = "{each("", "Try 9.30, ", "No. 2—")}{remark}{each("", "…", ", e.g. at 9")}"
  expect not look_alike(Details { name: "Xan", email }, Details { name: "Yul", email })
}
