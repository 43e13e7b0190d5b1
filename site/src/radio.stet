// The dark panel, which has all that happens on the air.
import icons { Icon }
import widgets/tabs
import ./desk
import ./outgoing { Outgoing }
import ./prompter { Prompter, PrompterButton }
import ./read_back_panel { ReadBackPanel }
import ./receipt_panel { ReceiptPanel }
import ./spoken_lines { CopyButton, SpokenLines }

table Step | label: Str {
  send     | "Script"
  check    | "Read-back"
}

pub view Radio() {
  var step = Step.send

  // Each message opens at the step that it has reached.
  task follow_open_message {
    restart on desk.open_id

    has_read_back = desk.current is :outgoing(sent) and not sent.read_back.is_empty()
    @step = if has_read_back { :check } else { :send }
  }

  fn ask_for_read_back() {
    if desk.current is :incoming(_) { return }
    @step = :check
    Window.focus("read-back")
  }

  <section class="radio dark" aria-label="On the air">
    match desk.current {
      :outgoing(sent) => <Sending sent={sent} step={edit @step}/>
      :incoming(taken) => <div class="panel">
        <ReceiptPanel taken={taken}/>
        <ScriptPanel/>
      </div>
    }
  </section>
  <Prompter on.finish={ask_for_read_back()}/>
}

view Sending(sent: Outgoing, edit step: Step) {
  <tabs.Tabs
    id="steps"
    class="steps"
    aria-label="Steps"
    items={Step.all}
    selected={@step}
    on.select={@step = value}
  >
    view label(item) {
      <Icon name={if item == :send { icons.mic } else { icons.ear }}/>
      {item.label}
    }
  </tabs.Tabs>
  <tabs.Panel id="steps" class="panel" key={@step}>
    if desk.groups.is_empty() {
      <p class="empty">"Type a message, and the words to say will appear here."</p>
    } else if @step == :send {
      <ScriptPanel/>
    } else {
      <ReadBackPanel sent={sent} key={desk.current_id}/>
    }
  </tabs.Panel>
}

view ScriptPanel() {
  <div class="toolbar">
    <p class="hint">"Say it all, and pause after each line. Only the numbered lines count."</p>
    <CopyButton label="Copy the script" lines={desk.lines}/>
    <PrompterButton lines={desk.lines} count={desk.groups.size}/>
  </div>
  <SpokenLines id="script" lines={desk.lines}/>
}
