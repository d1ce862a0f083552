// Finds records by a label, such as their reference, and a range of times.

import sorted { Entry, Iter, SortedMap }
import ./record { Record }

// A key is a label, and a record's time and id. The time is in microseconds, so that even the last
// Moment has one after it to end a search at.
// A record that has no label is left out, and a search with none finds nothing.
pub type Index<Label: Key + Ordered + Copy + Owned> { keys: SortedMap<(Label, Int, Text), ()> }
  claim @keys.is_valid()

pub spec fn Index.items(self) -> [Entry<(Label, Int, Text), ()>] { @keys.entries() }

pub spec fn Index.lists(self, label: Label?, record: Record) -> Bool {
  if label is some(known) { @keys.has((known, record.time.micros(), record.id)) } else { true }
}

pub spec fn Index.has_each_id_once(self) -> Bool {
  every item in @items() {
    every other in @items() { other.key.2 != item.key.2 or other.key == item.key }
  }
}

pub fn Index.new() -> Index<Label> { Index { keys: SortedMap.new() } }

pub fn Index.is_empty(self) -> Bool { @keys.is_empty() }

pub fn Index.add(edit self, take label: Label?, record: Record) {
  if label is some(known) { _ = @keys.put((known, record.time.micros(), record.id), ()) }
}

pub fn Index.remove(edit self, take label: Label?, record: Record) {
  if label is some(known) { _ = @keys.remove((known, record.time.micros(), record.id)) }
}

// Finds the records with this label that are dated from `first` to `last`, in order of time and id.
pub fn Index.find(self, label: Label?, first: Moment, last: Moment) -> Ids<Label> {
  from self

  claim every id in result.remaining() {
    any item in @items() {
      item.key.0 == label and first.micros() <= item.key.1 <= last.micros() and item.key.2 == id
    }
  }

  claim every item in @items() {
    if item.key.0 == label and first.micros() <= item.key.1 <= last.micros() {
      result.remaining().has(item.key.2)
    }
  }

  claim if @has_each_id_once() { result.remaining().all_distinct(id => id) }

  known = label else return Ids { keys: none }
  Ids {
    keys: @keys.iter()
      .at_least((known, first.micros(), ""))
      .less_than((known, last.micros() + 1, "")),
  }
}

// The ids of the records with this label that come just before `record` and just after it.
pub fn Index.neighbors(self, label: Label?, record: Record) -> (Text?, Text?) {
  spec time = record.time.micros()

  claim if result.0 is some(id) {
    any item in @items() {
      item.key.0 == label and item.key.2 == id and (item.key.1, id) < (time, record.id)
    }
  }

  claim if result.1 is some(id) {
    any item in @items() {
      item.key.0 == label and item.key.2 == id and (item.key.1, id) > (time, record.id)
    }
  }

  known = label else return (none, none)
  key = (known, record.time.micros(), record.id)
  var earlier = @keys.iter().less_than(key).descending(), later = @keys.iter().greater_than(key)
  (id_with(known, earlier.next()), id_with(known, later.next()))
}

fn id_with<Label: Key + Ordered + Copy + Owned>(
  label: Label,
  item: read Entry<(Label, Int, Text), ()>?,
) -> Text? {
  key = (try item).key
  if key.0 == label { key.2 } else { none }
}

pub type Ids<Label: Key + Ordered + Copy + Owned> { keys: Iter<(Label, Int, Text), ()>? }
  claim if @keys is some(keys) { keys.is_valid() and not keys.is_reversed() }

pub spec fn Ids.remaining(self) -> [Text] {
  if @keys is some(keys) { keys.entries().map(item => item.key.2) } else { [] }
}

pub Ids<Label> is Iterator {
  fn next(edit self) -> Str? {
    claim if result is some(id) {
      (old self).remaining() == [id] + @remaining()
    } else {
      (old self).remaining().is_empty() and @remaining().is_empty()
    }

    edit keys = @keys else return none
    (try keys.next()).key.2
  }
}
