import icons { Icon }
import widgets/toasts
import ./desk
import ./group_grid { GroupGrid }
import ./message_form { MessageForm }
import ./radio { Radio }
import ./warning_list { WarningList }

view Page() {
  if desk.is_loading { return }
  <div class="page">
    <header>
      <span class="logo"><Icon name={icons.radio_tower}/></span>
      <hgroup>
        <h1>"Say Again"</h1>
        <p class="hint wide-only">"Messages for voice radio, counted and ready to read aloud"</p>
      </hgroup>
      <button
        class="primary"
        aria-label="New message"
        on.click={
          desk.start_message()
          Window.focus("message")
        }
      >
        <Icon name={icons.plus}/>
        <span>"New" <span class="wide-only">" message"</span></span>
      </button>
    </header>
    <main>
      <div class="paper">
        <MessageForm/>
        <GroupGrid/>
        <WarningList/>
      </div>
      <Radio/>
    </main>
    <toasts.ToastList/>
  </div>
}
