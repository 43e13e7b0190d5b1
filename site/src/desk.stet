// The page's state: the log, the message that's open, and all that follows from it.
import page
import storage
import widgets/toasts
import ./example
import ./form { Form }
import ./gaps
import ./group { Kind }
import ./heading { Heading, Number, Precedence }
import ./incoming { Count, Incoming }
import ./logbook { Entry }
import ./outgoing { Outgoing }
import ./reply
import ./script
import ./traffic { Stations, Traffic }

live log = storage.records<Entry>("messages")

// Each tab remembers its own open message.
live chosen = storage.slot<Text>("open", "", area: :session)

pub live is_loading = @log.is_loading
pub live entries = @log.all

// It's none when the log is empty. The page then shows the example, which is saved once it's
// edited.
pub live open_id: Text? = if @entries.has(@chosen.value) {
  @chosen.value
} else {
  @entries.keys().max_by(id => @entries[id].started)
}

// The id that the example will be saved under.
var example_id = page.uuid()

// Fields are keyed by this, since a browser keeps a field's focus and its undo history.
pub live current_id: Text = @open_id else @example_id

// A browser would undo and redo old keystrokes into a text that a button has replaced. So the two
// fields that this can happen to are keyed by how often it has.
pub var text_replacements = 0
pub var read_back_replacements = 0

pub live current: Traffic = if @open_id is some(id) {
  @entries[id].traffic
} else {
  :outgoing(example.request)
}

pub live form = @current.form()
pub live heading = @form.heading
pub live shares_number = logbook.shares_number(@entries, @current_id)
pub live pieces = @current.pieces()
pub live groups = gaps.groups_in(@pieces)

pub live lines = match @current {
  :outgoing(sent) => script.for_message(sent, @groups)
  :incoming(taken) => reply.for_copy(taken, @pieces)
}

// Without this, a message that's started in another tab would take the place of the one on screen.
task hold_open_message {
  restart on @open_id

  if @open_id is some(id) { open(id) }
}

pub fn open(id: Text) { @chosen.set(id) }

pub fn set_number(number: Number?) { set_heading(Heading { ..@heading, number }) }

pub fn set_precedence(precedence: Precedence) { set_heading(Heading { ..@heading, precedence }) }

pub fn set_from(from: Text) { set_heading(Heading { ..@heading, from }) }

pub fn set_to(to: Text) { set_heading(Heading { ..@heading, to }) }

pub fn set_deliver_to(deliver_to: Text) { set_heading(Heading { ..@heading, deliver_to }) }

fn set_heading(heading: Heading) { fill_in(Form { ..@form, heading }) }

pub fn set_text(text: Text) { fill_in(Form { ..@form, text }) }

pub fn replace_text(text: Text) {
  set_text(text)
  @text_replacements += 1
}

pub fn set_reading(word: Text, kind: Kind) {
  var changed = copy @form
  changed.readings[word] = kind
  fill_in(changed)
}

fn fill_in(changed: Form) { save(@current.with_form(changed)) }

pub fn set_read_back(read_back: Text) {
  if @current is :outgoing(sent) { save(:outgoing(sent.with_read_back(read_back))) }
}

pub fn replace_read_back(read_back: Text) {
  set_read_back(read_back)
  @read_back_replacements += 1
}

pub fn keep_read_back() {
  if @current is :outgoing(sent) { save(:outgoing(sent.kept())) }
}

pub fn set_count(count: Count?) {
  if @current is :incoming(taken) { save(:incoming(Incoming { ..taken, count })) }
}

pub fn confirm() {
  if @current is :incoming(taken) { save(:incoming(taken.confirmed())) }
}

pub fn withdraw() {
  if @current is :incoming(taken) { save(:incoming(taken.withdrawn())) }
}

pub fn pass_on() {
  if @current is :incoming(taken) and taken.passed_on(next_number()) is some(sent) {
    add(page.uuid(), :outgoing(sent))
  }
}

// A new message is between the same stations as the open one. If that's unused, it will do.
pub fn start_message() {
  if @open_id is not none and @current is :outgoing(sent) and sent.is_unused() { return }
  Stations { own, other } = open_stations()
  blank = Form { heading: Heading { from: own, to: other } }
  add(page.uuid(), :outgoing(Outgoing(next_number(), blank)))
}

// The open message will do if it's just what this would start.
pub fn take_message() {
  Stations { own, other } = open_stations()
  blank = Form { heading: Heading { from: other, to: own } }
  fresh = Traffic.incoming(Incoming { form: blank })
  if @current != fresh { add(page.uuid(), fresh) }
}

// The example's stations aren't the operator's.
fn open_stations() -> Stations {
  if @open_id is none { Stations {} } else { @current.stations() }
}

fn next_number() -> Number { logbook.next_number(logbook.own_numbers(@entries)) }

pub action delete(id: Text) {
  overlap if running

  entry = copy @entries.get(id) else return
  @log.remove(id)
  number = entry.traffic.form().heading.number
  name = number.map(it => "Message {it}") else "Unnumbered message"
  if await toasts.show_with_button("{name} deleted.", "Undo") { @log.set(id, entry) }
}

fn save(changed: Traffic) {
  id = @open_id else return add(replace(edit @example_id, page.uuid()), changed)
  @log.change(id, entry => entry.traffic = changed)
}

fn add(id: Text, fresh: Traffic) {
  @log.set(id, Entry { started: Clock.now(), traffic: fresh })
  open(id)
}
