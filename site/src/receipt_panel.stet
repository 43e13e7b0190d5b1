// Says how an incoming message stands, and has the buttons that change that.
import icons { Icon }
import ./desk
import ./gaps { has_gap }
import ./group { texts }
import ./heading_changes { HeadingChanges }
import ./incoming { Confirmation, Incoming, Standing }

pub view ReceiptPanel(taken: Incoming) {
  live standing = taken.standing()

  <div class="receipt">
    <p id="standing" role="status" tabindex="-1" class="is-{@standing.name}">
      <Icon name={icon_for(@standing)}/>
      <span>
        <strong>"{@standing.label}."</strong> <Summary taken={taken} standing={@standing}/>
      </span>
    </p>
    // None of these can be pressed twice, so the focus needs somewhere else to be.
    <div class="row">
      <button
        disabled={@standing != :to_read_back}
        on.click={
          desk.confirm()
          Window.focus("standing")
        }
      >
        "They confirmed it"
      </button>
      if @standing == :received {
        <button
          class="primary"
          on.click={
            desk.pass_on()
            Window.focus("to")
          }
        >
          "Pass it on"
        </button>
      }
      if taken.confirmation is not none {
        <button
          class="ghost"
          on.click={
            desk.withdraw()
            Window.focus("standing")
          }
        >
          "Withdraw confirmation"
        </button>
      }
    </div>
    if @standing != :received and taken.confirmation is some(confirmed) {
      <Changes taken={taken} confirmed={confirmed}/>
    }
  </div>
}

fn icon_for(standing: Standing) -> icons.Drawing {
  match standing {
    :incomplete => icons.triangle_alert
    :to_read_back => icons.mic
    :received => icons.circle_check
  }
}

view Summary(taken: Incoming, standing: Standing) {
  own = desk.groups.size.with_noun("group", "groups")

  match standing {
    :incomplete => {
      if taken.form.heading.number is none { " The number is blank." }
      if has_gap(desk.pieces) { " Your copy has a gap." }
      match taken.count {
        none => " Their count is blank."
        some(count) => " You have {own}, and their count is {count}."
      }
    }
    :to_read_back => " The counts agree, at {own}."
    :received => " They confirmed it, with {own}."
  }
}

view Changes(taken: Incoming, confirmed: Confirmation) {
  <div id="unreceived">
    <p>"It isn't received, since it has changed from what they confirmed."</p>
    <ul id="changes">
      <HeadingChanges earlier={confirmed.heading}/>
      if taken.count != confirmed.groups.size {
        <li>"Their group count was {confirmed.groups.size}."</li>
      }
      if has_gap(desk.pieces) { <li>"Your copy had no gap."</li> }
      if texts(desk.groups) != confirmed.groups {
        <li>"The groups were “{confirmed.groups.join(" ")}”."</li>
      }
    </ul>
  </div>
}
