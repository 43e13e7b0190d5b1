// The groups, five to a row as on a paper message form, so that they can be counted at a glance.
import widgets/menus
import ./desk
import ./group { Group, Kind }
import ./hazards
import ./voice

pub view GroupGrid() {
  <section aria-label="Groups">
    <header>
      <h2 id="count">{desk.groups.size.with_noun("group", "groups")}</h2>
      if not desk.groups.is_empty() { <p class="hint">"Pick a word to change how it's read."</p> }
    </header>
    if desk.groups.is_empty() {
      <p class="hint">"Each word, figure and punctuation mark will get a numbered box here."</p>
    } else {
      <ol id="groups">
        for i, group in desk.groups key i {
          <li>
            if group.is_letters() {
              <WordBox number={i + 1} group={group}/>
            } else {
              <div class="box"><BoxContent number={i + 1} group={group}/></div>
            }
          </li>
        }
      </ol>
    }
  </section>
}

view WordBox(number: Int, group: Group) {
  <menus.Menu class="box plain" aria-label="Group {number}, {group.text}, {group.kind.name}">
    view label() { <BoxContent number={number} group={group}/> }
    <Reading group={group} kind={:word} label="Say it as a word"/>
    <Reading group={group} kind={:spelled} label="Say it and spell it"/>
    <Reading group={group} kind={:initials} label="Read it as initials"/>
  </menus.Menu>
}

view Reading(group: Group, kind: Kind, label: Str) {
  <menus.RadioItem
    aria-label={label}
    checked={group.kind == kind}
    on.click={desk.set_reading(group.text, kind)}
  >
    <span class="reading">
      {label}
      <small class="muted">{voice.aloud(voice.speak(Group(group.text, kind)))}</small>
    </span>
  </menus.RadioItem>
}

view BoxContent(number: Int, group: Group) {
  <span class="position">"{number}"</span>
  <span class="text kind-{group.kind.name}" style.--length="{group.text.char_count()}">
    if hazards.find(group) is none { {group.text} } else { <mark>{group.text}</mark> }
  </span>
  <span class="kind">
    if group.kind != :word { {group.kind.name} }
  </span>
}
