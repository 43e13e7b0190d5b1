// A message that the operator sends, and what the other station read back. Its groups and its count
// are always worked out from the text, and never stored, so they can't fall behind it.
import json { Json }
import ./fixes { Fix }
import ./form { Form }
import ./group { Group, texts }
import ./grouping
import ./heading { Heading, Number }
import ./read_back
import ./saved_messages { SavedOutgoing }
import ./transcript { says_copy }

// Who sent a message that's being passed on, and the groups that were received from them.
pub data Origin { sender: Text, groups: List<Text> }
pub Origin is Json

pub data Outgoing {
  form: Form,
  read_back: Text = "",
  // It's none in a message that was saved before this was kept, so ask `typed_under`.
  read_back_heading: Heading? = none,
  origin: Origin? = none,
} where form.heading.number is not none

pub Outgoing is Json

pub Outgoing is StandIn {
  fn stand_in(self) -> SavedOutgoing { SavedOutgoing(self) }
  fn from_stand_in(take saved: SavedOutgoing) -> Outgoing? { saved.opened() }
}

// A message that hasn't been read back. It gets this number, whatever the form's is.
pub fn Outgoing.new(number: Number, form: Form) -> Outgoing {
  Outgoing { form: Form { ..form, heading: Heading { ..form.heading, number } } }
}

pub fn Outgoing.number(self) -> Number {
  @form.heading.number else panic("an outgoing message has a number")
}

pub fn Outgoing.groups(self) -> List<Group> { @form.groups_of(@form.text) }

// The heading that the read-back belongs to.
fn Outgoing.typed_under(self) -> Heading { @read_back_heading else @form.heading }

// A blank number is turned down, and the message keeps the one that it has.
pub fn Outgoing.with_form(self, form: Form) -> Outgoing {
  // The read-back stays with its own heading, and confirms nothing under any other.
  claim if form.heading.number is not none { identical(result.form, form) }
  claim result.typed_under() == @typed_under()
  claim if result.form.heading != @typed_under() { result.verdict() != :confirmed }

  heading = Heading { ..form.heading, number: form.heading.number else @number() }
  Outgoing { ..self, form: Form { ..form, heading }, read_back_heading: @typed_under() }
}

pub fn Outgoing.with_read_back(self, edited: Text) -> Outgoing {
  // Spaces, capitals and cues are no change to a read-back's groups.
  spec sent = texts(@groups())
  spec before = grouping.split(@read_back)
  spec after = grouping.split(edited)
  spec is_changed = texts(before) != texts(after)
    and read_back.copied(before, sent) != read_back.copied(after, sent)

  // An edit keeps it for this heading just if it changes them.
  claim result.read_back == edited and result.form.heading == @form.heading
  claim result.typed_under() == if is_changed { @form.heading } else { @typed_under() }

  // So no other edit gets a verdict from a station that hasn't read the message back.
  claim if @typed_under() != @form.heading and not is_changed {
    result.verdict() is :other_heading(_) | :unchecked
  }

  // A new copy that's right, and typed as written, is confirmed whatever the last one's heading.
  claim if not sent.is_empty() and texts(after) == sent {
    (result.verdict() == :confirmed) == (is_changed or @typed_under() == @form.heading)
  }

  message = Outgoing { ..self, read_back: edited }
  if @typed_under() != @form.heading and @changes_groups(edited) { message.kept() } else { message }
}

fn Outgoing.changes_groups(self, edited: Str) -> Bool {
  sent = texts(@groups())
  before = grouping.split(@read_back)
  after = grouping.split(edited)
  texts(before) != texts(after) and read_back.copied(before, sent) != read_back.copied(after, sent)
}

// The same message, with its read-back kept for the heading that it has now.
pub fn Outgoing.kept(self) -> Outgoing {
  claim result.form.heading == @form.heading and result.typed_under() == @form.heading
  claim result.read_back == @read_back
  claim if not @groups().is_empty() and texts(grouping.split(@read_back)) == texts(@groups()) {
    result.verdict() == :confirmed
  }

  Outgoing { ..self, read_back_heading: @form.heading }
}

// Whether nothing but the number, the precedence and the stations has been filled in.
pub fn Outgoing.is_unused(self) -> Bool {
  @form.heading.deliver_to.is_empty()
    and @groups().is_empty()
    and @form.readings.is_empty()
    and @read_back.is_empty()
    and @origin is none
}

// Whether it's being passed on, but these groups of its text aren't those that were received.
pub fn Outgoing.is_altered(self, groups: [Group]) -> Bool {
  @origin is some(origin) and origin.groups != texts(groups)
}

// The name that follows "relayed from". It's empty if that line is left out.
pub fn Outgoing.relayed_from(self, groups: [Group]) -> List<Group> {
  origin = @origin else return []
  if @is_altered(groups) { [] } else { @form.groups_of(origin.sender) }
}

pub type Verdict =
  | unchecked
  | other_heading(Heading)
  | refused(doubts: List<Text>)
  | confirmed
  | differs(List<Fix>)

pub fn Outgoing.verdict(self) -> Verdict {
  spec sent = texts(@groups())
  spec typed = texts(grouping.split(@read_back))
  spec is_blank = sent.is_empty() or typed.is_empty()
  spec is_judged = not is_blank and @typed_under() == @form.heading

  // A read-back gets no verdict if either text is blank, or under another heading than its own.
  claim (result == :unchecked) == is_blank
  claim (result is :other_heading(_)) == (not is_blank and @typed_under() != @form.heading)

  // A copy is only confirmed if all that was typed says the message, group for group.
  claim if result == :confirmed { says_copy(typed, sent, sent) and not sent.is_empty() }

  // One that has only the message's own words is confirmed exactly when it has them in order.
  claim if is_judged and typed.all(word => sent.has(word)) {
    (result == :confirmed) == (typed == sent)
  }

  // One that can be taken in two ways is neither confirmed nor corrected.
  spec is_doubtful = not read_back.doubts(grouping.split(@read_back), sent).is_empty()
  claim (result is :refused(_)) == (is_judged and is_doubtful)

  // Any other gets fixes.
  claim if result is :differs(found) {
    not found.is_empty()
      and found == fixes.compare(@groups(), read_back.copied(grouping.split(@read_back), sent))
  }

  groups = @groups()
  said = grouping.split(@read_back)
  if groups.is_empty() or said.is_empty() { return :unchecked }
  if @typed_under() != @form.heading { return :other_heading(@typed_under()) }
  doubts = read_back.doubts(said, texts(groups))
  if not doubts.is_empty() { return :refused(doubts.map(read_back.quotation)) }
  found = fixes.compare(groups, read_back.copied(said, texts(groups)))
  if found.is_empty() { :confirmed } else { :differs(found) }
}
