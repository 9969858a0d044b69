// A table of every other rider, from which any of their journals can be opened.
import fields
import extra/data_table

import ../game
import ../rules/calendar
import ../rules/hindsight
import ../rules/trail { option_of }

pub data Line { who: Int, name: Text, day: Int, apart: Int, visits: Int }

pub Line is fields.Fields

live lines = List.filled_by(game.ride.lives.size, who => who).filter_map(who => line_for(who))

fn line_for(who: Int) -> Line? {
  parting = try hindsight.parting(game.ride.yours(), game.ride.lives[who])
  var name = "The one who {option_of(parting.theirs).deed}"

  // After a swap, all who came from your old life share one parting, so their own choices tell them
  // apart.
  birth = hindsight.birth(game.ride, who) else 0
  if birth > parting.beat and game.ride.lives[who].history[birth].event is :chose(choice) {
    name.add(", and later {option_of(choice).deed}")
  }

  Line {
    who,
    name,
    day: calendar.day_of(parting.beat) + 1,
    apart: game.ride.apart(who),
    visits: hindsight.visitors(game.ride).count(visitor => visitor == who),
  }
}

pub view Roster(other: Int, on.pick: Int) {
  live columns = [
    data_table.column("name", "Rider"),
    data_table.column("day", "Parted on day", width: 170, numeric: true),
    data_table.column("apart", "Apart at the end", width: 170, numeric: true),
    data_table.column("visits", "Nights at the wire", width: 170, numeric: true),
  ]
  live table = data_table.table(
    @lines,
    line => "{line.who}",
    @columns,
    default_sort: "-apart",
    is_paged: false,
  )

  <data_table.Table table={@table} label="The other riders">
    view cell(line, field) {
      match field {
        "name" => <button
          class="link"
          aria-current={line.who == other}
          on.click={on.pick(line.who)}
        >
          {line.name}
        </button>
        else => "{@table.cell_text(line, field)}"
      }
    }
  </data_table.Table>
}
