// Shows a script a line at a time, in large type, for an operator who has one hand on the
// microphone.
import browser
import icons { Icon }
import widgets/dialog
import ./prompter_frame { fitting, scrolling }
import ./script { Line }
import ./spoken_lines { Phrase }

// `count` is the number of groups in the whole message.
data Transmission { lines: List<Line>, count: Int }

// This is a copy, so that an edit in another tab can't change a script that's half read.
var on_air: Transmission? = none

pub view PrompterButton(lines: [Line], count: Int) {
  <button class="on-air" on.click={@on_air = Transmission { lines, count }}>
    <Icon name={icons.play}/>
    "Read line by line"
  </button>
}

// Draws nothing until a PrompterButton is pressed.
pub view Prompter(on.finish) {
  fn close(is_finished: Bool) {
    @on_air = none
    if is_finished { on.finish() }
  }

  if @on_air is some(on_air) {
    <LineByLine said={on_air.lines} total={on_air.count} on.close={close(value)}/>
  }
}

view LineByLine(said: [Line], total: Int, on.close: Bool) {
  var at = 0
  live scroll = scrolling()
  live fit = fitting(@at, on.fitted: @scroll.to_top())
  live is_first = @at == 0 and not @scroll.has_more_above
  live is_last = @at == said.size - 1 and not @scroll.has_more_below

  // A line that's too long goes by a row at a time, so that the operator keeps their place in it.
  fn move(by: Int) {
    if (by > 0 and @scroll.has_more_below) or (by < 0 and @scroll.has_more_above) {
      @scroll.by_rows(by)
    } else {
      @at = (@at + by).clamp(0, said.size - 1)
    }
  }

  <dialog.AlertDialog
    class="prompter dark"
    aria-label="Prompter"
    on.close={on.close(false)}
    on.keydown={
      match event.key {
        "ArrowRight" | "ArrowDown" | "PageDown" => move(1)
        "ArrowLeft" | "ArrowUp" | "PageUp" => move(-1)
        else => return
      }
      event.prevent_default()
    }
  >
    <div class="top">
      <p id="progress" class="caption">
        if said[@at].role is :group(number) { "Group {number} of {total}" } else { "Not counted" }
      </p>
      <progress aria-label="Lines read" max={said.size} value={@at + 1}></progress>
      <button class="ghost icon" aria-label="Close" on.click={on.close(false)}>
        <Icon name={icons.x}/>
      </button>
    </div>
    <div class="stage" on.mount={ResizeObserver(_ => @fit.note_resize()).observe(element)}>
      <div
        id="lines"
        class="lines"
        class.alone={not @fit.shows_neighbors}
        style.--growth={@fit.growth}
        on.pointerup={Window.focus("next")}
        on.scroll={@scroll.note_position()}
      >
        <p id="previous-line">
          if said.get(@at - 1) is some(line) { <Phrase parts={line.parts}/> }
        </p>
        <p id="this-line" aria-live="polite"><Phrase parts={said[@at].parts}/></p>
        <p id="next-line">
          if said.get(@at + 1) is some(line) { <Phrase parts={line.parts}/> }
        </p>
      </div>
      if @fit.is_too_long {
        <p id="more" role="status">
          if @scroll.has_more_above and not @scroll.has_more_below {
            "End of line. There's more above."
          } else {
            "There's more of this line. Press Next or scroll."
          }
        </p>
      }
    </div>
    <div class="bottom">
      // The focus goes back to Next, so that Space always goes forward.
      <button
        disabled={@is_first}
        on.click={
          move(-1)
          Window.focus("next")
        }
      >
        "Back"
      </button>
      <p class="hint wide-only">"Space or → goes on, and ← goes back."</p>
      <button
        id="next"
        class="on-air"
        autofocus
        on.click={if @is_last { on.close(true) } else { move(1) }}
      >
        if @is_last { "Done" } else { "Next" }
      </button>
    </div>
  </dialog.AlertDialog>
}
