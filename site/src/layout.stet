// Where the procedure puts each line of a message that's read out. None of this runs. It's what the
// claims on scripts are judged by, so it calls none of their code.

// Each line's position in the script, counting from 0. It's none for a line that's left out.
pub spec data Layout {
  precedence: Int,
  deliver_to: Int?,
  relayed_from: Int?,
  count: Int,
  first_break: Int,
  first_group: Int,
  second_break: Int,
}

// `opening` is how many lines come before the message's number.
pub spec fn layout(opening: Int, has_addressee: Bool, has_sender: Bool, groups: Int) -> Layout {
  number = opening
  precedence = number + 1
  deliver_to: Int? = if has_addressee { precedence + 1 } else { none }
  relayed_from: Int? = if has_sender { (deliver_to else precedence) + 1 } else { none }
  count = (relayed_from else deliver_to else precedence) + 1
  first_break = count + 1
  first_group = first_break + 1
  second_break = first_group + groups
  Layout { precedence, deliver_to, relayed_from, count, first_break, first_group, second_break }
}
