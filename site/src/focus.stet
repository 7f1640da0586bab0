// Keeps the keyboard's focus with a cage that changes place. Under another heading, a cage is drawn
// afresh, so its buttons are found again by their ids.
import browser
import page
import ./dialogs
import ./press

data Spot { cage: Int, button: Text }

var kept: Spot? = none

// The cage whose focus is being kept. If it were folded away, there would be no button to focus.
pub live cage_id = @kept?.cage

// Call this just before the clock moves, or a dialog takes the focus or gives it back.
pub action keep() {
  skip if running

  if not dialogs.is_any_open { @kept = focused_spot() }
  if @kept is none and not page.exists(".sections :focus") { return }
  view = scrolled_now()
  await next_draw()
  if @kept is some(spot) and not dialogs.is_any_open {
    document.get_element_by_id(spot.button)?.focus(prevent_scroll: true)
  }

  // Chromium scrolls after a focused row that's moved within its list.
  view?.restore()
}

// The cage may then fold away, which mustn't move a button that she's pressing.
task forget_once_left {
  run while @kept is not none
    and not dialogs.is_any_open
    and not keep.running
    and not press.is_under_way

  while focused_spot()?.cage == @cage_id {
    await Window.wait_for(["focusout"])

    // Nothing has the focus while it's on its way to the next button.
    _ = await Window.next_frame()
  }

  @kept = none
}

fn focused_spot() -> Spot? {
  button = try document.active_element
  row = try button.closest(".cage-row")
  Spot { cage: try (try row.get_attribute("data-cage")).to_int(), button: button.id }
}

// How far the page and the queue's list are scrolled, and where that puts the first panel in view.
data Scrolled { page_top: F64, list: Element, list_top: F64, panel: Element, panel_top: F64 }

fn scrolled_now() -> Scrolled? {
  list = try document.query_selector(".sections")
  var panel = try document.query_selector(".beside > .panel")
  while panel.get_bounding_client_rect().bottom < 0.0 {
    panel = panel.next_element_sibling else break
  }

  panel_top = panel.get_bounding_client_rect().top
  Scrolled { page_top: window.scroll_y, list, list_top: list.scroll_top, panel, panel_top }
}

// It goes by the panel, since the browser may also have scrolled to keep that still.
fn Scrolled.restore(self) {
  if window.scroll_y != @page_top {
    window.scroll_by(0.0, @panel.get_bounding_client_rect().top - @panel_top)
  }

  if @list.scroll_top != @list_top { @list.scroll_top = @list_top }
}

// Focuses a cage's button once it's drawn, and shows it if that moves no panel that she's watching.
pub action move_to(id: HtmlName) {
  restart if running

  await next_draw()
  button = document.get_element_by_id(id) else return
  (top, may_scroll) = (window.scroll_y, is_queue_alone())
  button.focus()
  if not may_scroll { window.scroll_to(top: top) }
}

// Whether the other panels are stacked under the queue, and begin in the window's lower half.
fn is_queue_alone() -> Bool {
  queue = page.rect(".queue") else return false
  workers = page.rect("#floor-title") else return false
  workers.y > max(queue.y + queue.height, F64(Window.size().1) / 2.0)
}
