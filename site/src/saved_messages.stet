// How a message is laid out in the browser's storage. Every build has saved the heading's parts
// beside the text, and a tab that's running an older one has to be able to read what this saves.
import format { Flat }
import json { Json }
import ./form { Form }
import ./group { Kind }
import ./heading { Heading, Number, Precedence }
import ./outgoing { Origin, Outgoing }

pub data SavedForm { heading: Flat<Heading>, text: Text = "", readings: Map<Text, Kind> = Map() }
pub SavedForm is Json

pub fn SavedForm.new(form: Form) -> SavedForm {
  // Saving loses nothing.
  claim identical(result.opened(), form)

  SavedForm { heading: Flat(form.heading), text: form.text, readings: form.readings }
}

pub fn SavedForm.opened(take self) -> Form {
  Form { heading: @heading.value, text: @text, readings: @readings }
}

// This can't hold a SavedForm, since a number that's missing here has always meant 1, and not
// blank.
pub data SavedOutgoing {
  number: Number = 1,
  precedence: Precedence = :routine,
  from: Text = "",
  to: Text = "",
  deliver_to: Text = "",
  text: Text = "",
  readings: Map<Text, Kind> = Map(),
  read_back: Text = "",
  read_back_heading: Heading? = none,
  origin: Origin? = none,
}

pub SavedOutgoing is Json

pub fn SavedOutgoing.new(sent: Outgoing) -> SavedOutgoing {
  // Saving loses nothing. This fails if the heading gains a part that's forgotten here.
  claim identical(result.opened(), sent)

  Outgoing { form: Form { heading, text, readings }, read_back, read_back_heading, origin } = sent
  Heading { precedence, from, to, deliver_to, .. } = heading
  SavedOutgoing {
    number: sent.number(),
    precedence,
    from,
    to,
    deliver_to,
    text,
    readings,
    read_back,
    read_back_heading,
    origin,
  }
}

pub fn SavedOutgoing.opened(take self) -> Outgoing {
  heading = Heading {
    number: @number,
    precedence: @precedence,
    from: @from,
    to: @to,
    deliver_to: @deliver_to,
  }

  form = Form { heading, text: @text, readings: @readings }
  Outgoing { form, read_back: @read_back, read_back_heading: @read_back_heading, origin: @origin }
}
