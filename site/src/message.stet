// A message as the operator has filled it in. Its groups and its count are always worked out from
// the text, and never stored, so they can't fall behind it.
import json { Json }
import ./fixes { Fix }
import ./group { Group, Kind, texts }
import ./grouping
import ./hazards
import ./read_back
import ./voice { Cue }

pub type Number = Int where 1 <= it <= 9999, "Use a number from 1 to 9999."

pub table Precedence | label: Str  | cue: Cue {
  routine            | "Routine"   | :routine
  welfare            | "Welfare"   | :welfare
  priority           | "Priority"  | :priority
  emergency          | "Emergency" | :emergency
}

pub data Message {
  number: Number = 1,
  precedence: Precedence = :routine,
  from: Text = "",
  to: Text = "",
  text: Text = "",
  // How the operator wants certain words read. A choice follows its word as the text is edited.
  readings: Map<Text, Kind> = Map(),
  read_back: Text = "",
}

pub Message is Json

pub fn Message.groups(self) -> List<Group> { @groups_of(@text) }

// The groups of any part of this message, each of the kind that it's to be read as.
pub fn Message.groups_of(self, typed: Str) -> List<Group> {
  grouping.split(typed).map(group => @as_read(group))
}

fn Message.as_read(self, group: Group) -> Group {
  // How a group is read has no effect on what's sent.
  claim result.text == group.text

  if group.is_letters() and @readings.get(group.text) is some(kind) {
    Group(group.text, kind)
  } else {
    hazards.with_care(group)
  }
}

pub type Verdict = unchecked | confirmed | differs(List<Fix>)

pub fn Message.verdict(self) -> Verdict {
  // A copy that differs from the message in any group is never confirmed.
  spec sent = texts(@groups())
  claim if result == :confirmed { read_back.copied(@read_back, sent) == sent }

  groups = @groups()
  heard = read_back.copied(@read_back, texts(groups))
  if groups.is_empty() or heard.is_empty() { return :unchecked }
  found = fixes.compare(groups, heard)
  if found.is_empty() { :confirmed } else { :differs(found) }
}
