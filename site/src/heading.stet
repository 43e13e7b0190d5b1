// All that's said about a message before its text, whichever way it goes.
import json { Json }
import ./voice { Cue }

pub type Number = Int where 1 <= it <= 9999, "Use a number from 1 to 9999."

pub table Precedence | label: Str  | cue: Cue {
  routine            | "Routine"   | :routine
  welfare            | "Welfare"   | :welfare
  priority           | "Priority"  | :priority
  emergency          | "Emergency" | :emergency
}

pub data Heading {
  number: Number,
  precedence: Precedence,
  from: Text,
  to: Text,
  deliver_to: Text = "",
}

pub Heading is Json
