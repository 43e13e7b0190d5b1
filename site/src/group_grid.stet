// The groups, five to a row as on a paper message form, so that they can be counted at a glance.
import widgets/menus
import ./cells { Cell, ordinal }
import ./desk
import ./group { Group, Kind }
import ./hazards
import ./voice

pub view GroupGrid() {
  live boxes = cells.for_pieces(desk.pieces, desk.current is :incoming(_))

  <section aria-label="Groups">
    <header>
      <h2 id="count">{desk.groups.size.with_noun("group", "groups")}</h2>
      if not desk.groups.is_empty() { <p class="hint">"Pick a word to change how it's read."</p> }
    </header>
    if @boxes.is_empty() {
      <p class="hint">"Each word, figure and punctuation mark will get a numbered box here."</p>
    } else {
      <ol id="groups">
        for i, cell in @boxes key i {
          <li>
            match cell.piece {
              :group(group) if group.is_letters() => <WordBox cell={cell} group={group}/>
              :group(group) => <div class="box"><BoxContent cell={cell} group={group}/></div>
              :gap => <div class="box gap">"gap"</div>
            }
          </li>
        }
      </ol>
    }
  </section>
}

view WordBox(cell: Cell, group: Group) {
  place = cell.number.map(number => "Group {number}") else "After a gap"
  which = cell.which.map(n => "{ordinal(n)} ") else ""

  <menus.Menu class="box plain" aria-label="{place}, {which}{group.text}, {group.kind.name}">
    view label() { <BoxContent cell={cell} group={group}/> }
    <Reading group={group} kind={:word} label="Say it as a word"/>
    <Reading group={group} kind={:spelled} label="Say it and spell it"/>
    <Reading group={group} kind={:initials} label="Read it as initials"/>
  </menus.Menu>
}

view Reading(group: Group, kind: Kind, label: Str) {
  <menus.RadioItem
    aria-label={label}
    checked={group.kind == kind}
    on.click={desk.set_reading(group.text, kind)}
  >
    <span class="reading">
      {label}
      <small class="muted">{voice.aloud(voice.speak(Group(group.text, kind)))}</small>
    </span>
  </menus.RadioItem>
}

view BoxContent(cell: Cell, group: Group) {
  <span class="position">
    if cell.number is some(number) { "{number}" }
  </span>
  if cell.which is some(n) { <span class="which">{ordinal(n)}</span> }
  <span class="text kind-{group.kind.name}" style.--length="{group.text.char_count()}">
    if hazards.find(group) is none { {group.text} } else { <mark>{group.text}</mark> }
  </span>
  <span class="kind">
    if group.kind != :word { {group.kind.name} }
  </span>
}
