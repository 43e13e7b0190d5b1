// A message from another station, as the operator has copied it.
import json { Json }
import ./form { Form }
import ./gaps { Piece }
import ./message { as_read }

pub type Count = Int where 1 <= it <= 9999

// `count` is the one that the other station gave. The copy's own is worked out from its text.
pub data Incoming { form: Form = Form {}, count: Count? = none }
pub Incoming is Json

pub fn Incoming.pieces(self) -> List<Piece> {
  gaps.split(@form.text).map(piece => match piece {
    :group(group) => Piece.group(as_read(group, @form.readings))
    :gap => Piece.gap
  })
}
