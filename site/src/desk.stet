// The page's state: the log, the message that's open, and all that follows from it.
import page
import storage
import widgets/toasts
import ./example
import ./group { Kind }
import ./logbook { Entry }
import ./message { Heading, Message, Number, Precedence }
import ./script

live log = storage.records<Entry>("messages")

// Each tab remembers its own open message.
live chosen = storage.slot<Text>("open", "", area: :session)

pub live is_loading = @log.is_loading
pub live entries = @log.all

// It's none when the log is empty. The page then shows the example, which is saved once it's
// edited.
pub live open_id: Text? = if @entries.has(@chosen.value) {
  @chosen.value
} else {
  @entries.keys().max_by(id => @entries[id].started)
}

// The id that the example will be saved under.
var example_id = page.uuid()

// Fields are keyed by this, since a browser keeps a field's focus and its undo history.
pub live current_id: Text = @open_id else @example_id

pub live current: Message = if @open_id is some(id) {
  @entries[id].message
} else {
  example.request
}

pub live heading = @current.heading()
pub live shares_number = logbook.shares_number(@entries, @current_id)
pub live groups = @current.groups()
pub live lines = script.for_message(@current, @groups)
pub live verdict = @current.verdict()

// Without this, a message that's started in another tab would take the place of the one on screen.
task hold_open_message {
  restart on @open_id

  if @open_id is some(id) { open(id) }
}

pub fn open(id: Text) { @chosen.set(id) }

pub fn set_number(number: Number) { set_heading(Heading { ..@heading, number }) }

pub fn set_precedence(precedence: Precedence) { set_heading(Heading { ..@heading, precedence }) }

pub fn set_from(from: Text) { set_heading(Heading { ..@heading, from }) }

pub fn set_to(to: Text) { set_heading(Heading { ..@heading, to }) }

fn set_heading(changed: Heading) { save(@current.with_heading(changed)) }

pub fn set_text(text: Text) { save(Message { ..@current, text }) }

pub fn set_read_back(read_back: Text) { save(@current.with_read_back(read_back)) }

pub fn set_reading(word: Text, kind: Kind) {
  var changed = copy @current
  changed.readings[word] = kind
  save(changed)
}

// A new message is between the same stations as the open one. If that's unused, it will do.
pub fn start_message() {
  if @open_id is none {
    add(page.uuid(), Message {})
  } else if not @current.is_unused() {
    number = logbook.next_number(@entries.values().map(entry => entry.message.number))
    add(page.uuid(), Message { number, from: @current.from, to: @current.to })
  }
}

pub action delete(id: Text) {
  overlap if running

  entry = copy @entries.get(id) else return
  @log.remove(id)
  if await toasts.show_with_button("Message {entry.message.number} deleted.", "Undo") {
    @log.set(id, entry)
  }
}

fn save(changed: Message) {
  id = @open_id else return add(replace(edit @example_id, page.uuid()), changed)
  @log.change(id, entry => entry.message = changed)
}

fn add(id: Text, fresh: Message) {
  @log.set(id, Entry { started: Clock.now(), message: fresh })
  open(id)
}
