// What the operator fills in for any message, whichever way it goes.
import json { Json }
import ./group { Group, Kind }
import ./grouping
import ./hazards
import ./heading { Heading }
import ./saved_messages { SavedForm }

pub data Form {
  heading: Heading = Heading {},
  text: Text = "",
  // How the operator wants certain words read. A choice follows its word as the text is edited.
  readings: Map<Text, Kind> = Map(),
}

pub Form is Json

pub Form is StandIn {
  fn stand_in(self) -> SavedForm { SavedForm(self) }
  fn from_stand_in(take saved: SavedForm) -> Form? { saved.opened() }
}

// The groups of its text, or of a name in its heading, each of the kind that it's to be read as.
pub fn Form.groups_of(self, typed: Str) -> List<Group> {
  grouping.split(typed).map(group => @as_read(group))
}

pub fn Form.as_read(self, group: Group) -> Group {
  // How a group is read has no effect on what's sent.
  claim result.text == group.text

  if group.is_letters() and @readings.get(group.text) is some(kind) {
    Group(group.text, kind)
  } else {
    hazards.with_care(group)
  }
}
