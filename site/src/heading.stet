// All that's said about a message before its text, whichever way it goes.
import json { Json }
import ./voice { Cue }

pub type Number = Int where 1 <= it <= 9999, "Use a number from 1 to 9999."

pub table Precedence | label: Str  | cue: Cue {
  routine            | "Routine"   | :routine
  welfare            | "Welfare"   | :welfare
  priority           | "Priority"  | :priority
  emergency          | "Emergency" | :emergency
}

// Pass one on whole, or as `Heading { ..earlier, to }`, so that no part can be forgotten.
pub data Heading {
  // Only an incoming message's can be blank.
  number: Number? = none,
  precedence: Precedence = :routine,
  from: Text = "",
  to: Text = "",
  deliver_to: Text = "",
}

pub Heading is Json
