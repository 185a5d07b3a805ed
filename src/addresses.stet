// Picks the addresses out of an entry's `email`, which may also hold a name, a remark or just
// "n/a".
//
// Most punctuation always ends an address. But a long dash, an ellipsis, a space or an & may end
// one or be inside it, so each is read both ways. That takes three steps:
//   1. `split_at_long_dashes` cuts the field into stretches.
//   2. `split_at_punctuation` cuts those into fragments, and deals with ellipses.
//   3. `guess_addresses` deals with a fragment's spaces and &s.
import unicode
import ./spelling { plain }

pub fn in_field(field: Str) -> Set<Text> {
  var found = Set<Text>()
  for fragment in split_at_punctuation(split_at_long_dashes(field)) {
    for guess in guess_addresses(fragment) {
      address = unicode.trim_where(guess, c => unicode.is_punctuation_or_symbol(c))
      if address.cut('@').1 is some(host) and has_dot(host) { found.add(address) }
    }
  }

  found
}

// With no bound, a field that's full of long dashes would have thousands of addresses.
const max_long_dashes_kept = 2

// Returns the whole field, and each stretch from one long dash to another, or to an end. This has
// to come before `plain`, which turns them into hyphens.
fn split_at_long_dashes(field: Str) -> Set<Text> {
  parts = unicode.split_where(field, c => c is '—' | '–')
  var found = Set.of([parts.join("-")])
  for start in 0..parts.size {
    for kept in 0..=max_long_dashes_kept {
      found.add(parts[start..].first_items(kept + 1).join("-"))
    }
  }

  found
}

// `plain` spells … as three dots, so this finds an ellipsis however it was typed.
const ellipsis = "..."

// Returns the plain fragments that have an @, and nothing that always ends an address. One with an
// ellipsis is returned both whole and in parts.
fn split_at_punctuation(stretches: Set<Text>) -> Set<Text> {
  var found = Set<Text>()
  for stretch in stretches {
    for whole in unicode.split_where(plain(stretch), c => always_ends_an_address(c)) {
      for fragment in [whole][..] + whole.split_text(ellipsis) {
        if fragment.has('@') { found.add(fragment) }
      }
    }
  }

  found
}

fn always_ends_an_address(c: Char) -> Bool {
  unicode.is_punctuation_or_symbol(c) and c is not '@' | '.' | '-' | '_' | '+' | '\'' | '&'
}

// Returns the fragment without its spaces, each of its words, and the two words around each @.
fn guess_addresses(fragment: Str) -> List<Text> {
  words = unicode.words(fragment)
  var found = [words.join("")] + words.map(word => Text(word))
  sides = fragment.split('@').map(side => unicode.words(side))
  for at in 1..sides.size {
    (before, after) = (sides[at - 1].last() else continue, sides[at].first() else continue)

    // In "pa@dock.test&jo@quay.test", the one word between the @s is a host and then a mailbox. Any
    // other mailbox keeps its &, or "a.r&jo@quay.test" would be taken for jo's address.
    starts_with_a_host = at > 1 and sides[at - 1].size == 1
    mailbox = if starts_with_a_host { cut_after_host(before).1 else before } else { before }
    for host in [after, cut_after_host(after).0] { found.push("{mailbox}@{host}") }
  }

  found
}

// Splits the word that follows an @ at the first & that could end the address, which needs a dot.
fn cut_after_host(word: Str) -> (Str, Str?) {
  dot = word.find_or_end('.')
  (ending, rest) = word[dot..].cut('&')
  (word[..dot + ending.size], rest)
}

// The dots of an ellipsis don't count, or "PA@HQ…ask first" would be an address.
fn has_dot(host: Str) -> Bool { host.split_text(ellipsis).any(part => part.has('.')) }
