// The button that sends the week to a friend, and the link that it gives.
import browser
import icons { Icon }

import ../game
import ../rules/link

// This is a port of the page's own so that a test can be a browser that won't copy.
pub port Copier {
  write(text: Str) within forever -> copied | refused
}

pub data BrowserCopier {}

pub BrowserCopier is Copier {
  fn write(self, text: Str) -> Copier.write {
    if await Clipboard.write(text) { :copied } else { :refused }
  }
}

pub view SendWeek() {
  var notice = ""
  var address = ""

  action send() {
    skip if running

    @address = link.to_week(window.origin + window.location.pathname, game.ride.seed)
    @notice = if await Copier.write(@address) is :copied { "Link copied" } else { "Copy this link" }

    // The button is at the foot of the page, so the link may be below the window.
    Window.scroll_into_view("sent")
  }

  // The focus selects the link, so that the keyboard alone can copy it.
  fn select_link() {
    window.get_selection()?.select_all_children(document.element("p#address"))
  }

  <button on.click={send()}><Icon name={icons.link}/>"Send this week"</button>
  <div id="sent" class="sent">
    <p role="status">{@notice}</p>
    if not @notice.is_empty() {
      <p id="address" class="address" tabindex="0" on.focus={select_link()}>{@address}</p>
    }
  </div>
}
