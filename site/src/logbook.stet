// The messages that are kept on this device.
import json { Json }
import unicode
import ./heading { Number }
import ./outgoing { Outgoing }
import ./traffic { Traffic }

pub data Entry { started: Moment, traffic: Traffic }

pub Entry is Json {
  is_saved = true
  version = 2
  fn upgrade(take old: EntryV1) -> Entry {
    Entry { started: old.started, traffic: :outgoing(old.message) }
  }
}

// This is how a message was saved when the page only sent them.
data EntryV1 { started: Moment, message: Outgoing }
pub EntryV1 is Json

// Other stations number their own messages, so only the outgoing ones count.
pub fn own_numbers(entries: Map<Text, Entry>) -> List<Number> {
  entries.values().filter_map(entry => {
    if entry.traffic is :outgoing(sent) { sent.number() } else { none }
  })
}

// One more than the highest number that's used. Past the last number, it's the lowest that's free.
pub fn next_number(used: [Number]) -> Number {
  claim used.has(result) == every number: Number { used.has(number) }

  if Number.of((used.max() else 0) + 1) is some(next) { return next }
  for free in 1..=9999 {
    if not used.has(free) { return free }
  }

  1
}

expect next_number([]) == 1
expect next_number([7, 2]) == 8
expect next_number([1, 9999, 3]) == 2

// Whether another message has the same number as this one, and is from the same station.
pub fn shares_number(entries: Map<Text, Entry>, id: Text) -> Bool {
  own = entries.get(id)?.traffic.form().heading else return false
  own.number is not none and entries.any((other_id, entry) => {
    other = entry.traffic.form().heading
    other_id != id
      and other.number == own.number
      and unicode.name_key(other.from) == unicode.name_key(own.from)
  })
}
