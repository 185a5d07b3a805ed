// The stored data, and the rules that every change to it follows.
import error
import json { Json }
import time
import unicode
import server/saved_state { Tx }
import server/store
import ./accounts { partner_role }
import ./fieldwork { Level, Outcome }
import ./lookalikes { likenesses_in }
import ./names

pub const max_entries = 200_000
pub const max_searches = 10_000
pub const max_starters_per_search = 500
pub const max_calls_per_search = 2_000
pub const max_rulings_per_search = 2_000

pub type Name = Text
  where it.char_count() <= 120 and not unicode.trim(it).is_empty(), "must have 1 to 120 characters"

pub type Line = Text where it.char_count() <= 200, "must have at most 200 characters"

pub data Details is Json {
  name: Name,
  title: Line = "",
  organization: Line = "",
  email: Line = "",
  phone: Line = "",
}

// The same details, with `other`'s in place of each that's blank.
pub fn Details.filled_from(self, other: Details) -> Details {
  Details {
    name: @name,
    title: filled(@title, other.title),
    organization: filled(@organization, other.organization),
    email: filled(@email, other.email),
    phone: filled(@phone, other.phone),
  }
}

fn filled(own: Line, other: Line) -> Line {
  if is_blank(own) and not is_blank(other) { other } else { own }
}

fn is_blank(line: Str) -> Bool { unicode.trim(line).is_empty() }

// An entry in the firm's directory of people, which all searches share. `person` is the id of the
// entry that stands for this one, which is its own until it's merged into another. Entries are
// never removed, so an id works for good.
pub data Entry { details: Details, person: Text, has_declined: Bool = false }

pub data EntryIndexes {
  person: store.Index<Text>,
  name: store.Index<Text>,
  declined_likeness: store.Index<Text>,
}

pub EntryIndexes is store.Indexes<Text, Entry> {
  fn add_keys(edit self, id: Text, entry: Entry) {
    claim every key: Text {
      @person.has(key) == ((old @person).has(key) or key == entry.person)
    }

    claim every likeness: Text {
      @declined_likeness.has(likeness)
        == ((old @declined_likeness).has(likeness)
          or (entry.has_declined and likenesses_in(entry.details).has(likeness)))
    }

    @person.add(entry.person)
    if entry.person == id { @name.add(names.directory_key(entry.details.name)) }
    if entry.has_declined {
      likenesses = likenesses_in(entry.details)
      for done, likeness in likenesses {
        invariant every key: Text {
          @declined_likeness.has(key)
            == ((old @declined_likeness).has(key) or likenesses[..done].has(key))
        }

        @declined_likeness.add(likeness)
      }
    }
  }
}

// The names of a search's sectors, or of the kinds of experience that it wants.
pub type Labels = List<Name>
  where 1 <= it.size <= 20 and are_distinct(it), "must have 1 to 20 different names"

fn are_distinct(names: [Name]) -> Bool {
  Set.of(names.map(name => unicode.name_key(name))).size == names.size
}

pub data Search is Json { title: Name, sectors: Labels, experience: Labels }

pub type Notes = Text where it.char_count() <= 4_000, "must have at most 4,000 characters"

pub data LoggedSuggestion { person: Text, sector: Text, experience: List<Text> }

// A call keeps the ids that it was recorded with. Merges are applied as it's read.
pub data LoggedCall {
  source: Text,
  sector: Text,
  outcome: Outcome,
  suggestions: List<LoggedSuggestion>,
  notes: Notes,
  at: Moment,
  recorded_by: Text,
}

pub type Reason = Text where 1 <= it.char_count() <= 200, "must have 1 to 200 characters"

// `until` is the last day that it applies, in UTC. `except` keeps the ids that it was given, and
// merges are applied as it's read.
pub data OrganizationBar {
  name: Text,
  level: Level,
  reason: Reason,
  until: time.Date? = none,
  except: List<Text> = [],
}

pub type OrganizationBars = List<OrganizationBar> where it.size <= 200, "must have at most 200 bars"
pub data OffLimits is Json { organizations: OrganizationBars }

// The key of the firm's own off-limits list. No search has this id.
pub const whole_firm = "firm"

// A bar on one person, in one search.
pub data Ruling is Json { level: Level, reason: Reason }

pub type State {
  pub entries: store.Table<Text, Entry, store.InMemory, EntryIndexes> = store.Table(),

  // Who marked an entry as a namesake of a declined one, by their two ids and each of the
  // likenesses that they shared then.
  pub settled: store.Table<(Text, Text, Text), Text> = store.Table(),

  // The same, from releases that didn't save what was shared. Startup moves these to `settled`.
  pub old_namesakes: store.Table<(Text, Text), Text> = store.Table(),

  pub searches: store.Table<Text, Search> = store.Table(),

  // The sectors that each starting source knows, by search and entry.
  pub starters: store.Table<(Text, Text), List<Text>> = store.Table(),

  // By search and id, which is the order that they were recorded in.
  pub calls: store.Table<(Text, Text), LoggedCall> = store.Table(),

  // By search, or `whole_firm`. A list that has never been put has no row.
  pub off_limits: store.Table<Text, OffLimits> = store.Table(),

  // By search and entry. A merge leaves these alone, so a person may have several.
  pub rulings: store.Table<(Text, Text), Ruling> = store.Table(),
}

pub State is store.Tables { old_namesakes as "namesakes" }

// Fails with 404 unless there's such a search.
pub fn State.check_search(self, id: Str) {
  if not @searches.has(id) { fail error.not_found() }
}

// `scope` is a search's id, or `whole_firm`.
pub fn State.off_limits_for(self, scope: Str) -> OffLimits {
  @off_limits.get(scope) else OffLimits { organizations: [] }
}

pub spec fn State.is_valid(self) -> Bool { @has_whole_people() and @has_declines_from_calls() }

// Every entry leads straight to one that isn't merged, and agrees with it about a decline.
spec fn State.has_whole_people(self) -> Bool {
  every id: Text {
    if @entries.row(id) is some(entry) {
      @entries.row(entry.person) is some(kept)
        and kept.person == entry.person
        and kept.has_declined == entry.has_declined
    }
  }
}

spec fn State.has_declines_from_calls(self) -> Bool {
  every search: Text, id: Text {
    if @calls.row((search, id)) is some(call) and call.outcome is :declined {
      @entries.row(call.source)?.has_declined == true
    }
  }
}

pub proof fn new_state_is_valid() { claim State {}.is_valid() }

pub const database = saved_state.Database<State>.new()

pub State is saved_state.Stored {
  keeps_members = true

  fn rules(before: State, after: State, edit tx: Tx) {
    // A new table won't compile until it's listed here, so that its rules aren't forgotten.
    State {
      entries: _,
      settled: _,
      old_namesakes: _,
      searches: _,
      starters: _,
      calls: _,
      off_limits: _,
      rulings: _,
    } = after

    entry_rules(before, after, edit tx)
    decline_rules(before, after, edit tx)
    role_rules(before, after, edit tx)
    limit_rules(before, after, edit tx)

    // A new directory is valid, so it stays that way for good.
    if not tx.skips_proof {
      proved require if before.is_valid() { after.is_valid() }
    }

    // A full server would otherwise go on offering that person. The store still only takes a small
    // change.
    if has_new_decline(before, after) { tx.allow_when_full() }
  }
}

fn has_new_decline(before: State, after: State) -> Bool {
  // A table can only be asked about all of its changes.
  not after.entries.all_changes(before.entries, (_, was, now) => not is_new_decline(was, now))
}

fn is_new_decline(was: Entry?, now: Entry?) -> Bool {
  now?.has_declined == true and was?.has_declined != true
}

fn entry_rules(before: State, after: State, edit tx: Tx) {
  State { entries, .. } = after

  // So finding the person for an entry always takes one step.
  is_flat = entries.all_changes(before.entries, (id, _, new) => {
    entry = new else return false
    entries.get(entry.person)?.person == entry.person
      and (entry.person == id or entries.count_by(it => it.person, id) == 0)
  })

  tx.guard_rule("an entry stays, and leads straight to one that isn't merged", is_flat)

  stay_together = entries.all_changes(before.entries, (_, was, now) => {
    earlier = was else return true
    now is some(later) and entries.get(earlier.person)?.person == later.person
  })

  tx.guard_rule("a person's entries only move together", stay_together)
  if not tx.skips_proof {
    proved require if before.is_valid() { stay_together }
  }
}

fn decline_rules(before: State, after: State, edit tx: Tx) {
  State { entries, calls, .. } = after

  // The details stay too, so that the entry can't be turned into someone else's. Only its blanks
  // can be filled.
  declines_stay = entries.all_changes(before.entries, (_, was, now) => {
    if was is some(earlier) and earlier.has_declined {
      now is some(later)
        and later.has_declined
        and later.details == earlier.details.filled_from(later.details)
    } else {
      true
    }
  })

  kept_declines_stay = tx.keeps_rule("a decline is never undone", declines_stay)
  proved require kept_declines_stay

  declines_follow = entries.all_changes(before.entries, (_, _, now) => {
    entry = now else return true
    not entry.has_declined or entries.get(entry.person)?.has_declined == true
  })

  tx.guard_rule("a decline follows its entry through a merge", declines_follow)

  sources_have_declined = calls.all_changes(before.calls, (_, _, now) => {
    call = now else return true
    call.outcome is not :declined or entries.get(call.source)?.has_declined == true
  })

  tx.guard_rule("a source who declines in a call has declined", sources_have_declined)

  if not tx.skips_proof {
    proved require if before.is_valid() { declines_follow }
    proved require if before.is_valid() { sources_have_declined }
  }
}

fn role_rules(before: State, after: State, edit tx: Tx) {
  State { searches, off_limits, rulings, .. } = after
  is_partner = tx.role >= partner_role
  only_partners = searches.all_changes(before.searches, (_, _, _) => is_partner)
  kept_only_partners = tx.keeps_rule("only a partner says what a search wants", only_partners)
  proved require kept_only_partners

  lists_stay = off_limits.all_changes(before.off_limits, (_, _, _) => is_partner)
  kept_lists_stay = tx.keeps_rule("only a partner changes an off-limits list", lists_stay)
  proved require kept_lists_stay

  rulings_stay =
    rulings.all_old_rows(before.rulings, ruling => is_partner or ruling.level is :source_only)
  kept_rulings_stay = tx.keeps_rule("only a partner changes a no_contact ruling", rulings_stay)
  proved require kept_rulings_stay
}

fn limit_rules(before: State, after: State, edit tx: Tx) {
  State { entries, searches, starters, calls, rulings, .. } = after
  tx.guard_rule(
    "the directory has at most 200,000 entries",
    entries.size() <= max_entries,
    message: "The directory is full.",
  )

  tx.guard_rule(
    "there are at most 10,000 searches",
    searches.size() <= max_searches,
    message: "There are too many searches.",
  )

  tx.guard_rule(
    "a search has at most 500 starting sources",
    starters.all_changes(
      before.starters,
      ((search, _), _, _) => starters.count_under(search) <= max_starters_per_search,
    ),
    message: "This search has too many starting sources.",
  )

  tx.guard_rule(
    "a search has at most 2,000 calls",
    calls.all_changes(
      before.calls,
      ((search, _), _, _) => calls.count_under(search) <= max_calls_per_search,
    ),
    message: "This search has too many calls.",
  )

  tx.guard_rule(
    "a search has at most 2,000 rulings",
    rulings.all_changes(
      before.rulings,
      ((search, _), _, _) => rulings.count_under(search) <= max_rulings_per_search,
    ),
    message: "This search has too many rulings.",
  )
}
