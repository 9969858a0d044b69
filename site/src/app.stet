import widgets/dialog
import widgets/shortcuts
import widgets/tooltips

import ./game
import ./picture/panorama { Panorama }
import ./rules/shelf { loses_nothing }
import ./shots
import ./views/banner { Banner }
import ./views/camp { Camp }
import ./views/ending { Ending }
import ./views/sending { BrowserCopier, Copier }
import ./views/taps { TappedWords }
import ./views/title { Title }
import ./views/trail { Trail }

with Copier = BrowserCopier {}

// No ride, finished or not, is erased unless the reader has just said yes.
claim before game.replace_rides(shown, next) {
  loses_nothing(shown, next) or dialog.confirm returned true
}

claim never uses Storage.set except [game.replace_rides]

// In a scene, the number keys take its options.
live commands: List<shortcuts.Command<Int>> = if game.screen == :scene {
  [
    shortcuts.Command { id: 0, label: "First option", keys: "1" },
    shortcuts.Command { id: 1, label: "Second option", keys: "2" },
    shortcuts.Command { id: 2, label: "Third option", keys: "3" },
    shortcuts.Command { id: 3, label: "Fourth option", keys: "4" },
  ]
} else {
  []
}

// On a small screen, the reader has scrolled down to press a button, and should see the ride.
task show_the_ride {
  run while game.screen == :traveling

  Window.scroll_to("top")
}

view Page() {
  var listener = shortcuts.Listener()

  <div
    id="top"
    class="page dark"
    data-screen={game.screen.name}
    on.keydown={if @listener.press(event, @commands) is some(option) { game.make(:choose(option)) }}
  >
    <Panorama shot={shots.shot} label={shots.label}/>
    if game.screen != :title { <Banner key={game.fresh_starts}/> }
    <main key={game.fresh_starts}>
      match game.screen {
        :title => <Title/>
        :camp => if game.ride.visitor() is some(visitor) {
          <Camp key={game.beat} visitor={visitor}/>
        }
        :ending => if game.guest is some(other) { <Ending other={other}/> }
        else => <Trail/>
      }
    </main>
    <tooltips.Tooltips/>
    <TappedWords/>
    <dialog.ConfirmDialog/>
  </div>
}
