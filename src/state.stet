// The stored data, and the rules that every change to it follows.
import json { Json }
import unicode
import server/saved_state { Tx }
import server/store

pub const max_entries = 200_000

pub type Name = Text
  where it.char_count() <= 120 and not unicode.trim(it).is_empty(), "must have 1 to 120 characters"

pub type Line = Text where it.char_count() <= 200, "must have at most 200 characters"

pub data Details is Json {
  name: Name,
  title: Line = "",
  organization: Line = "",
  email: Line = "",
  phone: Line = "",
}

// An entry in the firm's directory of people, which all searches share.
pub data Entry { details: Details }

pub type State { pub entries: store.Table<Text, Entry> = store.Table() }
pub State is store.Tables

pub const database = saved_state.Database<State>.new()

pub State is saved_state.Stored {
  keeps_members = true

  fn rules(_before: State, after: State, edit tx: Tx) {
    // A new table won't compile until it's listed here.
    State { entries } = after

    tx.guard_rule(
      "the directory has at most 200,000 entries",
      entries.size() <= max_entries,
      message: "The directory is full.",
    )
  }
}
