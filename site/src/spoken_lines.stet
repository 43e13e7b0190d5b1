// Draws what's to be said, whether that's a message or a correction.
import icons { Icon }
import widgets/toasts
import ./script { Line }
import ./voice { Spoken }

// Only a group has a number in the margin, which shows that the cues aren't counted.
pub view SpokenLines(lines: [Line], ...ul) {
  <ul ...>
    for i, line in lines key i {
      <li class.group={line.is_group()}>
        <span class="margin">
          if line.role is :group(number) { "{number}" }
        </span>
        <Phrase parts={line.parts}/>
      </li>
    }
  </ul>
}

pub view Phrase(parts: [Spoken]) {
  <span class="phrase">
    for i, part in parts key i {
      if i > 0 { " " }
      <span class={class_of(part)}>{part.aloud()}</span>
    }
  </span>
}

fn class_of(part: Spoken) -> Literal {
  match part {
    :cue(_) => "cue"
    :which(_) => "cue which"
    :word(_) => "word"
    :character('A'..='Z' | '\'') => "letter"
    :character(_) => "digit"
  }
}

pub view CopyButton(label: Str, lines: [Line]) {
  <button class="ghost" aria-label={label} on.click={copy_text(script.as_text(lines))}>
    <Icon name={icons.clipboard_copy}/>
    "Copy"
  </button>
}

action copy_text(text: Text) {
  skip if running

  if await Clipboard.write(text) {
    toasts.show("Copied.", kind: :success)
  } else {
    toasts.show("This browser wouldn't copy it.", kind: :error)
  }
}
