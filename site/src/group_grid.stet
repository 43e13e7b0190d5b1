// The groups, five to a row as on a paper message form, so that they can be counted at a glance.
import ./desk
import ./group { Group }
import ./hazards

pub view GroupGrid() {
  <section aria-label="Groups">
    <header>
      <h2 id="count">{desk.groups.size.with_noun("group", "groups")}</h2>
    </header>
    if desk.groups.is_empty() {
      <p class="hint">"Each word, figure and punctuation mark will get a numbered box here."</p>
    } else {
      <ol id="groups">
        for i, group in desk.groups key i {
          <li><div class="box"><BoxContent number={i + 1} group={group}/></div></li>
        }
      </ol>
    }
  </section>
}

view BoxContent(number: Int, group: Group) {
  <span class="position">"{number}"</span>
  <span class="text kind-{group.kind.name}">
    if hazards.find(group) is none { {group.text} } else { <mark>{group.text}</mark> }
  </span>
  <span class="kind">
    if group.kind != :word { {group.kind.name} }
  </span>
}
