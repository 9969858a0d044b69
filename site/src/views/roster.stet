// A table of every other rider, from which any of their journals can be opened.
import extra/data_table

import ../game
import ../stories/roster
import ./echoes { EchoMark }

live lines = roster.lines(game.ride)

pub view Roster(other: Int, on.pick: Int) {
  live columns = [
    data_table.column("name", "Rider"),
    data_table.column("day", "Parted on day", width: 170, numeric: true),
    data_table.column("apart", "Apart at the end", width: 170, numeric: true),
    data_table.column("nights", "Nights at the wire", width: 170, numeric: true),
  ]
  live table = data_table.table(
    @lines,
    line => "{line.who}",
    @columns,
    default_sort: "-apart",
    is_paged: false,
  )

  <data_table.Table table={@table} label="The other riders">
    view cell(line, field) {
      match field {
        "name" => <div>
          <button class="link" aria-current={line.who == other} on.click={on.pick(line.who)}>
            {line.name}
          </button>
          <EchoMark who={line.who}/>
        </div>
        else => "{@table.cell_text(line, field)}"
      }
    }
  </data_table.Table>
}
