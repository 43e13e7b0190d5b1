import icons { Icon }
import site
import widgets/toasts
import ./desk
import ./group_grid { GroupGrid }
import ./log_dialog { LogDialog }
import ./message_form { MessageForm }
import ./radio { Radio }
import ./warning_list { WarningList }

// The page is for when phones are down, so after one visit it has to open without a network.
const config = site.Config { offline: site.Offline { files: ["icon.svg"] } }

view Page() {
  var shows_log = false

  if desk.is_loading { return }
  <div class="page">
    <header>
      <span class="logo"><Icon name={icons.radio_tower}/></span>
      <hgroup>
        <h1>"Say Again"</h1>
        <p class="hint wide-only">"Messages for voice radio, counted and ready to read aloud"</p>
      </hgroup>
      <button on.click={@shows_log = true}><Icon name={icons.notebook_text}/>"Log"</button>
      <div class="starts">
        <button
          on.click={
            desk.take_message()
            Window.focus("number")
          }
        >
          <Icon name={icons.ear}/>
          "Take a message"
        </button>
        <button
          class="primary"
          on.click={
            desk.start_message()
            Window.focus("message")
          }
        >
          <Icon name={icons.plus}/>
          "New message"
        </button>
      </div>
    </header>
    <main>
      <div class="paper">
        if desk.open_id is none {
          <p class="hint">"This is an example. Type over it, or start a new message."</p>
        }
        <MessageForm key={desk.current_id}/>
        <GroupGrid/>
        <WarningList/>
      </div>
      <Radio/>
    </main>
    if @shows_log { <LogDialog on.close={@shows_log = false}/> }
    <toasts.ToastList/>
  </div>
}
