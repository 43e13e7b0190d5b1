// Shows a script a line at a time, in large type, for an operator who has one hand on the
// microphone.
import browser
import icons { Icon }
import widgets/dialog
import ./script { Line }
import ./spoken_lines { Phrase }

// `count` is the number of groups in the whole message.
data Transmission { lines: List<Line>, count: Int }

// This is a copy, so that an edit in another tab can't change a script that's half read.
var on_air: Transmission? = none

pub view PrompterButton(lines: [Line], count: Int) {
  <button class="on-air" on.click={@on_air = Transmission { lines, count }}>
    <Icon name={icons.play}/>
    "Read line by line"
  </button>
}

// Draws nothing until a PrompterButton is pressed.
pub view Prompter(on.finish) {
  fn close(is_finished: Bool) {
    @on_air = none
    if is_finished { on.finish() }
  }

  if @on_air is some(on_air) {
    <LineByLine said={on_air.lines} total={on_air.count} on.close={close(value)}/>
  }
}

// The type has this many sizes above its smallest.
const largest_size = 8

// The element that the lines are seen through, and that scrolls if the current one can't fit.
fn frame() -> Element {
  document.get_element_by_id("lines") else panic("the prompter isn't open")
}

fn row_height() -> F64 {
  pixels = window.get_computed_style(frame()).get_property_value("line-height")
  pixels.strip_suffix("px")?.to_float() else panic("prompter.css gives the frame a line height")
}

fn overflows(element: Element) -> Bool { element.scroll_height > element.client_height }

view LineByLine(said: [Line], total: Int, on.close: Bool) {
  var at = 0
  var resizes = 0
  var shows_neighbors = true
  var type_size = largest_size
  var is_too_long = false
  var has_more_above = false
  var has_more_below = false
  live is_first = @at == 0 and not @has_more_above
  live is_last = @at == said.size - 1 and not @has_more_below

  // The lines on either side make way first, and then the type shrinks. None of the tries is shown.
  task fit_line {
    restart on @at, @resizes

    @shows_neighbors = true
    @type_size = largest_size
    @is_too_long = false
    await next_draw()
    while not @is_too_long and overflows(frame()) {
      if @shows_neighbors {
        @shows_neighbors = false
      } else if @type_size > 0 {
        @type_size -= 1
      } else {
        @is_too_long = true
      }

      await next_draw()
    }

    scroll_to(0.0)
  }

  fn scroll_to(top: F64) {
    frame().scroll_top = top
    note_scroll()
  }

  // A scroll can stop a fraction of a pixel short of the end.
  fn note_scroll() {
    lines = frame()
    @has_more_above = lines.scroll_top > 1.0
    @has_more_below = lines.scroll_top < F64(lines.scroll_height - lines.client_height) - 1.0
  }

  // A line that's too long goes by a row at a time, so that the operator keeps their place in it.
  fn move(by: Int) {
    if (by > 0 and @has_more_below) or (by < 0 and @has_more_above) {
      scroll_to(frame().scroll_top + F64(by) * row_height())
    } else {
      @at = (@at + by).clamp(0, said.size - 1)
    }
  }

  <dialog.AlertDialog
    class="prompter dark"
    aria-label="Prompter"
    on.close={on.close(false)}
    on.keydown={
      match event.key {
        "ArrowRight" | "ArrowDown" | "PageDown" => move(1)
        "ArrowLeft" | "ArrowUp" | "PageUp" => move(-1)
        else => return
      }
      event.prevent_default()
    }
  >
    <div class="top">
      <p id="progress" class="caption">
        if said[@at].role is :group(number) { "Group {number} of {total}" } else { "Not counted" }
      </p>
      <progress aria-label="Lines read" max={said.size} value={@at + 1}></progress>
      <button class="ghost icon" aria-label="Close" on.click={on.close(false)}>
        <Icon name={icons.x}/>
      </button>
    </div>
    <div class="stage" on.mount={ResizeObserver(_ => @resizes += 1).observe(element)}>
      <div
        id="lines"
        class="lines"
        class.alone={not @shows_neighbors}
        style.--growth={F64(@type_size) / F64(largest_size)}
        on.pointerup={Window.focus("next")}
        on.scroll={note_scroll()}
      >
        <p id="previous-line">
          if said.get(@at - 1) is some(line) { <Phrase parts={line.parts}/> }
        </p>
        <p id="this-line" aria-live="polite"><Phrase parts={said[@at].parts}/></p>
        <p id="next-line">
          if said.get(@at + 1) is some(line) { <Phrase parts={line.parts}/> }
        </p>
      </div>
      if @is_too_long {
        <p id="more" role="status">
          if @has_more_above and not @has_more_below {
            "End of line. There's more above."
          } else {
            "There's more of this line. Press Next or scroll."
          }
        </p>
      }
    </div>
    <div class="bottom">
      // The focus goes back to Next, so that Space always goes forward.
      <button
        disabled={@is_first}
        on.click={
          move(-1)
          Window.focus("next")
        }
      >
        "Back"
      </button>
      <p class="hint wide-only">"Space or → goes on, and ← goes back."</p>
      <button
        id="next"
        class="on-air"
        autofocus
        on.click={if @is_last { on.close(true) } else { move(1) }}
      >
        if @is_last { "Done" } else { "Next" }
      </button>
    </div>
  </dialog.AlertDialog>
}
