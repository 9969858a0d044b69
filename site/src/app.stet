import widgets/dialog
import widgets/tooltips

import ./game
import ./picture/panorama { Panorama }
import ./shots
import ./views/banner { Banner }
import ./views/camp { Camp }
import ./views/ending { Ending }
import ./views/title { Title }
import ./views/trail { Trail }

view Page() {
  <div class="page dark" data-screen={game.screen.name}>
    <Panorama shot={shots.shot} label={shots.label}/>
    if game.screen != :title { <Banner/> }
    <main>
      match game.screen {
        :title => <Title/>
        :camp => if game.ride.visitor() is some(visitor) {
          <Camp key={game.beat} visitor={visitor}/>
        }
        :ending => if game.guest is some(other) { <Ending other={other}/> }
        else => <Trail/>
      }
    </main>
    <tooltips.Tooltips/>
    <dialog.ConfirmDialog/>
  </div>
}
