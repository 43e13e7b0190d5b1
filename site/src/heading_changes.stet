import ./desk
import ./heading { Heading }

// A list item for each part of the open message's heading that isn't as it was.
pub view HeadingChanges(earlier: Heading) {
  now = desk.heading

  if earlier.number is some(number) and number != now.number { <li>"Number was {number}."</li> }
  if earlier.precedence != now.precedence {
    <li>"Precedence was {earlier.precedence.label}."</li>
  }
  if earlier.from != now.from { <li>"From station was {quoted(earlier.from)}."</li> }
  if earlier.to != now.to { <li>"To station was {quoted(earlier.to)}."</li> }
  if earlier.deliver_to != now.deliver_to {
    <li>"Deliver to was {quoted(earlier.deliver_to)}."</li>
  }
}

fn quoted(name: Str) -> Text {
  if name.is_empty() { "blank" } else { "“{name}”" }
}
