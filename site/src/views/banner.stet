// The strip across the top of the sky: the week's forecast, the journal, and a way to start over.
import icons { Drawing, Icon }
import widgets/dialog

import ../game
import ../rules/calendar
import ../rules/weather { Weather }
import ./erasing
import ./journals { Journals }

table icon_for(weather: Weather) -> Drawing {
  :clear => icons.sun
  :wind  => icons.wind
  :heat  => icons.thermometer_sun
  :dust  => icons.haze
  :rain  => icons.cloud_rain
  :storm => icons.cloud_lightning
  :frost => icons.snowflake
}

pub view Banner() {
  live eraser = erasing.eraser()
  live today = if game.screen == :ending { calendar.days } else { game.day }

  <header class="banner">
    <h1>"Across the Long Fence"</h1>
    <ol aria-label="The week">
      for day, weather in game.ride.forecast key day {
        words = "Day {day + 1}: {weather.label}"
          + if calendar.has_gate(day) { ", and a gate" } else { "" }
        <li
          aria-label={words}
          data-tip={words}
          data-tip-side="bottom"
          tabindex="0"
          aria-current={day == @today}
          class.past={day < @today}
        >
          <Icon name={icon_for(weather)}/>
        </li>
      }
    </ol>
    <nav>
      <button class="plain" aria-label="Journal" on.click={game.open_journal()}>
        <Icon name={icons.book_open}/><span class="wide-only">"Journal"</span>
      </button>
      <button
        class="plain"
        aria-label="Start over"
        data-tip="Start over"
        on.click={@eraser.ask(erasing.start_over())}
      >
        <Icon name={icons.rotate_ccw}/>
      </button>
    </nav>
  </header>
  if game.is_reading {
    <dialog.Dialog
      class="reading"
      class.pair={game.guest is not none}
      aria-label="Journal"
      on.close={game.close_journal()}
    >
      <button class="close" on.click={game.close_journal()}>"Close"</button>
      <Journals other={game.guest}/>
    </dialog.Dialog>
  }
}
