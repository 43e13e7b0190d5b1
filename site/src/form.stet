// What the operator fills in for any message, whichever way it goes.
import json { Json }
import ./group { Group, Kind }
import ./grouping
import ./hazards
import ./heading { Number, Precedence }

pub data Form {
  number: Number? = none,
  precedence: Precedence = :routine,
  from: Text = "",
  to: Text = "",
  deliver_to: Text = "",
  text: Text = "",
  readings: Map<Text, Kind> = Map(),
}

pub Form is Json

// The groups of a name in the heading, each of the kind that it's to be read as.
pub fn Form.name_of(self, name: Str) -> List<Group> {
  grouping.split(name).map(group => as_read(group, @readings))
}

pub fn as_read(group: Group, readings: Map<Text, Kind>) -> Group {
  // How a group is read has no effect on what's sent.
  claim result.text == group.text

  if group.is_letters() and readings.get(group.text) is some(kind) {
    Group(group.text, kind)
  } else {
    hazards.with_care(group)
  }
}
