import unicode
import server/scenarios
import ./helpers/client { add_person, log_in, with_server }
import ./helpers/typing { Habits, look_alike, retyped }
import ./state { Details }

fn with_middle(middle: Str) -> Details { Details { name: "Ada{middle}Quill" } }

test "no character's case or form, and no space or punctuation, makes a name someone else's" {
  set_time_limit(2m)
  for code in 0..0x20000 {
    c = Char.of(u32(code)) else continue
    if unicode.category(c) is :unassigned { continue }

    typed = "{c}"
    for form in [unicode.upper(typed), unicode.lower(typed), unicode.nfkd(typed)] {
      if form != typed { expect look_alike(with_middle(typed), with_middle(form)) }
    }

    group = unicode.category(c).label[0]
    if group is 'Z' | 'P' | 'C' or unicode.is_default_ignorable(c) {
      expect look_alike(with_middle(typed), with_middle(""))
    }
  }
}

test "nothing that's typed for an apostrophe breaks a name's word" {
  for c in "'’‘`´ʼ′＇".chars { expect directory_key("O{c}Neil") == directory_key("ONeil") }
}

// Some of these are close, but each is a different name.
const names: List<Text> = [
  "Ada Quill",
  "Ida Quill",
  "Ada Quill 2",
  "Ayşe Yıldız",
  "İpek Işık",
  "Νίκος Βλάχος",
  "Jo Strauß",
  "José Núñez",
  "Pat O'Neil-Wren",
  "Пётр Ильин",
  "राम वर्मा",
  "रमा वर्मा",
  "山田 太郎",
  "山田 次郎",
]

type NameAt = Int where 0 <= it < 14

test "however two names are typed, one finds the other and holds it back just if they're the same" (
  at: NameAt,
  first: Habits,
  second: Habits,
) with scenarios {
  with_server(() => {
    owner = log_in("owner")
    ids = names.map(name => add_person(owner, retyped(name, first)))
    declined = add_person(owner, retyped(names[at], second))
    client.decline(owner, declined)
    found = owner.get("/people?name={retyped(names[at], second).percent_encode()}")
    for other, id in ids {
      expect owner.get("/people/{id}").contains(declined) == (other == at)
      expect found.contains(id) == names[other].starts_with(names[at])
    }
  })
}
