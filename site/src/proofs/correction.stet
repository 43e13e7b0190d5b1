part of correction

proof fn starts_over(pad: Pad, groups: [Group]) {
  claim after_steps(pad, starting_over(groups))?.groups == some(groups.map(it => it.text))

  listener.steps_join(pad, [some(Step.start_over)], writing(groups))
  listener.writes_at_pen([], [], groups)
}

proof fn makes_fix(pad: Pad, fix: Fix) {
  require after_fix(pad.groups, fix) is not none
  claim after_steps(pad, steps_for(fix))?.groups == after_fix(pad.groups, fix)

  if fix.place == :whole_text {
    starts_over(pad, fix.sent)
  } else if places.start_of(fix.place, fix.heard.size, pad.groups) is some(from) {
    (start, end) = (pad.groups[..from], pad.groups[from + fix.heard.size..])
    listener.steps_join(pad, [first_step(fix)], writing(fix.sent))
    listener.writes_at_pen(start, end, fix.sent)
  }
}

proof fn makes_fixes(pad: Pad, found: [Fix]) {
  require after_fixes(pad.groups, found) is not none
  claim after_steps(pad, found.flat_map(steps_for))?.groups == after_fixes(pad.groups, found)

  if not found.is_empty() {
    (earlier, last) = (found[..found.size - 1], found[found.size - 1])
    makes_fixes(pad, earlier)
    listener.steps_join(pad, earlier.flat_map(steps_for), steps_for(last))
    if after_steps(pad, earlier.flat_map(steps_for)) is some(next) { makes_fix(next, last) }
  }
}

proof fn waits(pad: Pad, steps: [Step?]) {
  claim after_steps(pad, steps + [some(Step.wait), some(Step.wait)]) == after_steps(pad, steps)
}

proof fn fixes_say_which(found: [Fix], text: [Text]) {
  require every fix in found { places.says_which(fix.place, text) }
  claim every step in found.flat_map(steps_for) { is_unambiguous(step, text) }

  if not found.is_empty() { fixes_say_which(found[..found.size - 1], text) }
}
