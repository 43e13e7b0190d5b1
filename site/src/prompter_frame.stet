// Fits the prompter's current line to the frame that it's seen through, and scrolls that frame if
// the line can't fit.
import browser

// The type has this many sizes above its smallest.
const largest_size = 8

fn frame() -> Element {
  document.get_element_by_id("lines") else panic("the prompter isn't open")
}

fn overflows(element: Element) -> Bool { element.scroll_height > element.client_height }

// How to draw the line at this position in the script, so that all of it shows.
pub helper fitting(at: Int, on.fitted) {
  var resizes = 0
  var type_size = largest_size
  pub var shows_neighbors = true
  pub var is_too_long = false

  // From 0 for the smallest type, to 1 for the largest.
  pub live growth = F64(@type_size) / F64(largest_size)

  pub fn note_resize() { @resizes += 1 }

  // The lines on either side make way first, and then the type shrinks. None of the tries is shown.
  task fit_line {
    restart on at, @resizes

    @shows_neighbors = true
    @type_size = largest_size
    @is_too_long = false
    await next_draw()
    while not @is_too_long and overflows(frame()) {
      if @shows_neighbors {
        @shows_neighbors = false
      } else if @type_size > 0 {
        @type_size -= 1
      } else {
        @is_too_long = true
      }

      await next_draw()
    }

    await on.fitted()
  }
}

fn row_height() -> F64 {
  pixels = window.get_computed_style(frame()).get_property_value("line-height")
  pixels.strip_suffix("px")?.to_float() else panic("prompter.css gives the frame a line height")
}

// Which way there's more of the line to scroll to.
pub helper scrolling() {
  pub var has_more_above = false
  pub var has_more_below = false

  pub fn to_top() { scroll_to(0.0) }

  pub fn by_rows(rows: Int) { scroll_to(frame().scroll_top + F64(rows) * row_height()) }

  fn scroll_to(top: F64) {
    frame().scroll_top = top
    note_position()
  }

  // A scroll can stop a fraction of a pixel short of the end.
  pub fn note_position() {
    lines = frame()
    @has_more_above = lines.scroll_top > 1.0
    @has_more_below = lines.scroll_top < F64(lines.scroll_height - lines.client_height) - 1.0
  }
}
