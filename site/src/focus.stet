// Keeps the keyboard's focus with a cage that changes place.
import browser
import page

// Focuses a cage's button once it's drawn, and shows it if that moves no panel that she's watching.
pub action move_to(id: HtmlName) {
  restart if running

  await next_draw()
  button = document.get_element_by_id(id) else return
  (top, may_scroll) = (window.scroll_y, is_queue_alone())
  button.focus()
  if not may_scroll { window.scroll_to(top: top) }
}

// Whether the other panels are stacked under the queue, and begin in the window's lower half.
fn is_queue_alone() -> Bool {
  queue = page.rect(".queue") else return false
  workers = page.rect("#floor-title") else return false
  workers.y > max(queue.y + queue.height, F64(Window.size().1) / 2.0)
}
