// A message that goes either way.
import json { Json }
import ./form { Form }
import ./gaps { Piece }
import ./heading { Heading }
import ./incoming { Incoming }
import ./outgoing { Outgoing }

pub type Traffic = outgoing(Outgoing) | incoming(Incoming)
pub Traffic is Json

pub fn Traffic.form(self) -> Form {
  match self {
    :outgoing(Outgoing { number, precedence, from, to, deliver_to, text, readings, .. }) => Form {
      number,
      precedence,
      from,
      to,
      deliver_to,
      text,
      readings,
    }
    :incoming(taken) => taken.form
  }
}

// An outgoing message always has a number, so it turns down a blank one.
pub fn Traffic.with_form(self, form: Form) -> Traffic {
  Form { number, precedence, from, to, deliver_to, text, readings } = form
  match self {
    :outgoing(sent) => {
      heading = Heading { number: number else sent.number, precedence, from, to, deliver_to }

      :outgoing(Outgoing { ..sent, text, readings }.with_heading(heading))
    }
    :incoming(taken) => :incoming(Incoming { ..taken, form })
  }
}

pub fn Traffic.pieces(self) -> List<Piece> {
  match self {
    :outgoing(sent) => gaps.as_pieces(sent.groups())
    :incoming(taken) => taken.pieces()
  }
}

// "Deliver to" never changes a message's groups, or how they're read.
pub proof fn redirecting_keeps_groups(traffic: Traffic, deliver_to: Text) {
  spec redirected = traffic.with_form(Form { ..traffic.form(), deliver_to })
  claim redirected.form().deliver_to == deliver_to
  claim redirected.pieces() == traffic.pieces()
}

pub data Stations { own: Text = "", other: Text = "" }

pub fn Traffic.stations(self) -> Stations {
  match self {
    :outgoing(sent) => Stations { own: sent.from, other: sent.to }
    :incoming(taken) => Stations { own: taken.form.to, other: taken.form.from }
  }
}
