// A finger can't hover, so a tap shows the words that a mouse would find, until the next tap.
import browser
import widgets/floating

// This selects the element that the words are about.
const tapped = "[data-tapped]"

data Tip { words: Text, anchor: floating.Anchor }

var tip: Tip? = none

pub fn show(element: Element, words: Str) {
  hide()
  element.set_attribute("data-tapped", "")
  @tip = Tip { words, anchor: :element(tapped) }
}

fn hide() {
  if document.query_selector(tapped) is some(element) { element.remove_attribute("data-tapped") }
  @tip = none
}

// The words wait at the window's edge while their element is scrolled out of it.
fn follow() {
  box = document.query_selector(tapped)?.get_bounding_client_rect() else return
  (middle, height) = (box.x + box.width / 2.0, F64(window.inner_height))
  is_in_window = box.bottom > 0.0 and box.top < height
  if edit @tip is some(shown) {
    shown.anchor = if is_in_window {
      :element(tapped)
    } else {
      :point(middle, box.top.clamp(0.0, height))
    }
  }
}

fn lift(event: browser.PointerEvent) {
  hide()
  if event.pointer_type == "mouse" { return }
  element = event.target?.as<Element>()?.closest("[data-tip]") else return
  if element.get_attribute("data-tip") is some(words) { show(element, words) }
}

task listen {
  // A finger that scrolls sends no pointerup, and one that taps a disabled button sends no click.
  document.on_pointerup(event => lift(event), capture: true)
  document.on_scroll(_ => follow())

  // The keyboard brings up tooltips of its own.
  document.on_keydown(_ => hide(), capture: true)

  // The words don't outlast their element.
  MutationObserver(_ => if document.query_selector(tapped) is none { hide() })
    .observe(document.element("body"), child_list: true, subtree: true)
}

pub view TappedWords() {
  if @tip is some(tip) {
    <floating.Panel
      id="tapped"
      popup_class="tapped"
      anchor={tip.anchor}
      placement={floating.Placement { align: :center }}
    >
      <div role="tooltip">{tip.words}</div>
    </floating.Panel>
  }
}
