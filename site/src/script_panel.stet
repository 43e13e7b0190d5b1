import ./desk
import ./spoken_lines { CopyButton, SpokenLines }

pub view ScriptPanel() {
  if desk.groups.is_empty() {
    <p class="empty">"Type a message, and the words to say will appear here."</p>
    return
  }

  <div class="toolbar">
    <p class="hint">"Say it all, and pause after each line. Only the numbered lines count."</p>
    <CopyButton label="Copy the script" lines={desk.lines}/>
  </div>
  <SpokenLines id="script" lines={desk.lines}/>
}
