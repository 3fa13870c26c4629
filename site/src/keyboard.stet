// Keeps the keyboard alive. When a key removes or disables whatever has the focus, and nothing else
// takes it, the bed does.
import browser
import ./squares

// This listens on the document, since a dialog keeps its keys from the page's own handlers.
pub fn watch_focus() {
  document.on_keydown(_ => catch_focus(), capture: true)

  // Space presses a button as it's let go. A click that counts none wasn't a mouse's or a finger's.
  document.on_click(click => if click.detail == 0 { catch_focus() }, capture: true)
}

action catch_focus() {
  overlap if running

  held = document.active_element else return
  if not is_usable(held) { return }

  // By then the key has done its work, and a dialog that it closed has handed the focus back.
  await sleep(0ms)
  await next_draw()
  if not is_usable(held) and document.query_selector("button:enabled:focus") is none {
    squares.take_focus()
  }
}

fn is_usable(element: Element) -> Bool { element.is_connected and not element.matches(":disabled") }
