// The messages that are kept on this device.
import json { Json }
import unicode
import ./message { Message, Number }

pub data Entry { started: Moment, message: Message }
pub Entry is Json

// One more than the highest number in the log. Past the last number, it's the lowest that's free.
pub fn next_number(used: [Number]) -> Number {
  claim used.has(result) == every number: Number { used.has(number) }

  if Number.of((used.max() else 0) + 1) is some(next) { return next }
  for free in 1..=9999 {
    if not used.has(free) { return free }
  }

  1
}

expect next_number([]) == 1
expect next_number([7, 2]) == 8
expect next_number([1, 9999, 3]) == 2

// Whether another message has the same number as this one, and is from the same station.
pub fn shares_number(entries: Map<Text, Entry>, id: Text) -> Bool {
  own = entries.get(id)?.message else return false
  entries.any(
    (other_id, other) => other_id != id
      and other.message.number == own.number
      and unicode.name_key(other.message.from) == unicode.name_key(own.from)
  )
}
