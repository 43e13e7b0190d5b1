// A message that goes either way.
import json { Json }
import ./form { Form }
import ./gaps { Piece }
import ./heading { Heading }
import ./incoming { Incoming }
import ./outgoing { Outgoing }

pub type Traffic = outgoing(Outgoing) | incoming(Incoming)
pub Traffic is Json

pub fn Traffic.form(self) -> read Form {
  match self {
    :outgoing(sent) => sent.form
    :incoming(taken) => taken.form
  }
}

pub fn Traffic.with_form(self, form: Form) -> Traffic {
  match self {
    :outgoing(sent) => :outgoing(sent.with_form(form))
    :incoming(taken) => :incoming(Incoming { ..taken, form })
  }
}

pub fn Traffic.pieces(self) -> List<Piece> {
  match self {
    :outgoing(sent) => gaps.as_pieces(sent.groups())
    :incoming(taken) => taken.pieces()
  }
}

// "Deliver to" never changes a message's groups, or how they're read.
pub proof fn redirecting_keeps_groups(traffic: Traffic, deliver_to: Text) {
  spec heading = Heading { ..traffic.form().heading, deliver_to }
  spec redirected = traffic.with_form(Form { ..traffic.form(), heading })
  claim redirected.form().heading.deliver_to == deliver_to
  claim redirected.pieces() == traffic.pieces()
}

pub data Stations { own: Text = "", other: Text = "" }

pub fn Traffic.stations(self) -> Stations {
  Heading { from, to, .. } = @form().heading
  match self {
    :outgoing(_) => Stations { own: from, other: to }
    :incoming(_) => Stations { own: to, other: from }
  }
}
