import icons { Icon }
import ./correction
import ./desk
import ./example
import ./fixes { Fix }
import ./heading { Heading }
import ./heading_changes { HeadingChanges }
import ./outgoing { Outgoing, Verdict }
import ./prompter { PrompterButton }
import ./spoken_lines { CopyButton, SpokenLines }

pub view ReadBackPanel(sent: Outgoing) {
  live verdict = sent.verdict()

  <label>
    <span class="caption">"What they read back"</span>
    <textarea
      id="read-back"
      key={desk.read_back_replacements}
      spellcheck="false"
      autocapitalize="off"
      autocorrect="off"
      value={sent.read_back}
      on.input={desk.set_read_back(value)}
    ></textarea>
  </label>
  <p id="verdict" role="status" class.confirmed={@verdict == :confirmed}>
    <Summary verdict={@verdict}/>
  </p>
  match @verdict {
    :unchecked => <Instructions/>
    :other_heading(earlier) => <OtherHeading earlier={earlier}/>
    :refused(doubts) => <Doubts doubts={doubts}/>
    :confirmed => <SpokenLines id="reply" lines={correction.confirmation}/>
    :differs(found) => <Differences found={found}/>
  }
}

view Summary(verdict: Verdict) {
  match verdict {
    :unchecked => {}
    :other_heading(_) => {
      <Icon name={icons.triangle_alert}/>
      "This read-back was typed under another heading."
    }
    :refused(_) => {
      <Icon name={icons.triangle_alert}/>
      "This read-back can be taken in two ways."
    }
    :confirmed => {
      <Icon name={icons.circle_check}/>
      "Their copy matches, with {desk.groups.size.with_noun("group", "groups")}."
    }
    :differs(found) => {
      theirs = fixes.heard_count(desk.groups, found).with_noun("group", "groups")
      <Icon name={icons.triangle_alert}/>
      "{found.size.with_noun("difference", "differences")}. "
      "They have {theirs}, and you sent {desk.groups.size}."
    }
  }
}

view Instructions() {
  <p class="hint">
    "Type the text that you hear between the two breaks. You can write “200 cots.” or put it as "
    "they say it, “figures two zero zero cots period”. Any punctuation that you type counts."
  </p>
  if desk.form.text == example.request.form.text {
    <div>
      <button on.click={desk.replace_read_back(example.garbled)}>"Try a garbled read-back"</button>
    </div>
  }
}

view OtherHeading(earlier: Heading) {
  // Both buttons go once they're pressed, so the focus needs somewhere else to be.
  fn settle(is_kept: Bool) {
    if is_kept { desk.keep_read_back() } else { desk.replace_read_back("") }
    Window.focus("read-back")
  }

  <ul id="changes">
    <HeadingChanges earlier={earlier}/>
  </ul>
  <div class="row">
    <button on.click={settle(false)}>"Clear the read-back"</button>
    <button on.click={settle(true)}>"Keep it for this heading"</button>
  </div>
}

view Doubts(doubts: [Text]) {
  <ul id="doubts">
    for i, words in doubts key i { <li>"“{words}”"</li> }
  </ul>
  <p class="hint">"Ask what they wrote there, and type it as written, such as “15 to”."</p>
}

view Differences(found: [Fix]) {
  live lines = correction.for_fixes(desk.groups, found)

  <p id="comparison">
    for i, marked in fixes.marked_up(desk.groups, found) key i {
      match marked {
        :same(text) => <span>{text}</span>
        :wrong(text) => <del>{text}</del>
        :wanted(text) => <ins>{text}</ins>
      }
      " "
    }
  </p>
  <div class="toolbar">
    <h2 class="caption">"Say this to correct it"</h2>
    <CopyButton label="Copy the correction" lines={@lines}/>
    <PrompterButton lines={@lines} count={desk.groups.size}/>
  </div>
  <SpokenLines id="reply" lines={@lines}/>
}
