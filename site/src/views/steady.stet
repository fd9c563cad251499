// Keeps what she's pressing at the same place in the window. A step or a drag rewrites the text
// above it, which may then take more lines or fewer, so the page is scrolled to make up for that.
import browser

// A click, and the change that it makes, come a little after the pointer is let go.
const time_to_settle = 300ms

var anchored: browser.Element? = none
var anchored_at = 0.0

// Keeps the element that hears this press still, until the press is over.
pub fn anchor(press: PointerEvent) {
  element = hearer_of(press) else return
  (@anchored, @anchored_at) = (element, top_of(element))
}

fn hearer_of(event: PointerEvent) -> browser.Element? {
  browser.event_of(event.handle)?.current_target?.as<browser.Element>()
}

fn top_of(element: browser.Element) -> F64 { element.get_bounding_client_rect().top }

task keep_still {
  run while @anchored is not none

  element = @anchored else return
  MutationObserver(_ => bring_back(element, @anchored_at))
    .observe(document.document_element, child_list: true, character_data: true, subtree: true)

  // She may still scroll, or press something else.
  window.on_scroll(_ => @anchored_at = top_of(element), capture: true)
  window.on_pointerdown(_ => @anchored = none, capture: true)

  await Window.wait_for(["pointerup", "pointercancel"])
  await sleep(time_to_settle)
  @anchored = none
}

// Where there isn't enough to scroll, the pane is given room at its top or its bottom (app.css).
fn bring_back(element: browser.Element, top: F64) {
  pane = element.closest("main, aside")?.as<HTMLElement>() else return
  if top_of(element) == top { return }

  drop_room(pane)
  scroller = scroller_of(pane)
  wanted = scroller.scroll_top + top_of(element) - top
  scroll = max(wanted.round(), 0.0)
  pane.style.set_property("--room-above", "{scroll - wanted}px")
  if scroll > F64(scroller.scroll_height - scroller.client_height) {
    pane.style.set_property("--least-depth", "{scroll + F64(scroller.client_height)}px")
  }

  scroller.scroll_top = scroll
}

// In a narrow window, it's the whole page that scrolls.
fn scroller_of(pane: HTMLElement) -> browser.Element {
  if window.get_computed_style(pane).overflow_y == "auto" {
    pane
  } else {
    document.document_element
  }
}

fn drop_room(pane: HTMLElement) {
  for name in ["--room-above", "--least-depth"] { _ = pane.style.remove_property(name) }
}

// Taking the room back moves what's in the pane, so that waits until the mouse has left it.
pub fn leave_pane(event: PointerEvent) {
  drop_room(hearer_of(event)?.as<HTMLElement>() else return)
}
