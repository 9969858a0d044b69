// The week's rides, any of which can be opened.
import browser

import ../game
import ../stories/earlier_rides

pub view Rides() {
  // A long list scrolls, and begins at the open ride.
  fn show_open(list: HTMLElement) {
    open = list.query_selector("[aria-current=true]") else return
    list.scroll_top = open.get_bounding_client_rect().top - list.get_bounding_client_rect().top
  }

  <nav class="rides" aria-label="Your rides" on.mount={show_open(element)}>
    for number in 1..=game.rides.count() {
      turning = game.rides.ride(number)?.turning()
      <button
        class="plain"
        aria-label="Ride {number}"
        aria-describedby="origin-{number}"
        aria-current={number == game.rides.open}
        on.click={game.open_ride(number)}
      >
        <span>"Ride {number}"</span>
        <small id="origin-{number}">
          if turning is some(it) {
            {earlier_rides.origin_line(it)}
          } else {
            "As you first rode it."
          }
        </small>
      </button>
    }
  </nav>
}
