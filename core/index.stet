// Finds records by a label, such as their reference, and a range of times.

import sorted { Members, SortedSet }
import ./record { Record }

type Key = (Text, Moment, Text)  // A label, and a record's time and id.

// A record that has no label is left out, and a search with none finds nothing.
pub type Index { keys: SortedSet<Key> }

pub fn Index.new() -> Index { Index { keys: SortedSet.new() } }

pub fn Index.is_empty(self) -> Bool { @keys.is_empty() }

pub fn Index.add(edit self, label: Str?, record: Record) {
  if label is some(text) { _ = @keys.add((text, record.time, record.id)) }
}

pub fn Index.remove(edit self, label: Str?, record: Record) {
  if label is some(text) { _ = @keys.remove((text, record.time, record.id)) }
}

// Finds the records with this label that are dated from `first` to `last`, in order of time and id.
pub fn Index.find(self, label: Str?, first: Moment, last: Moment) -> Ids {
  from self

  text = label else return Ids { keys: none }
  Ids { keys: @keys.iter().at_least((text, first, "")).less_than((text, last + 1us, "")) }
}

pub type Ids { keys: Members<Key>? }

pub Ids is Iterator {
  fn next(edit self) -> Str? {
    edit keys = @keys else return none
    (try keys.next()).2
  }
}
