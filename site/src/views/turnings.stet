// Each choice of the week, with a button that goes back to each option that was declined.
import ../game
import ../rules/trail { option_of }
import ../stories/turnings

pub view Turnings() {
  <p class="lead">"Take an option that you declined, and ride on from there. This ride is kept."</p>
  <ol class="turnings">
    for stop in turnings.stops(game.ride) {
      <li class.deal={stop.declined.is_empty()}>
        <div id="stop-{stop.beat}">
          <p class="eyebrow">{stop.when()}</p>
          <h3>{stop.title}</h3>
          <p class="taken">{stop.taken}</p>
        </div>
        if not stop.declined.is_empty() {
          <div class="ways" role="group" aria-labelledby="stop-{stop.beat}">
            for choice in stop.declined key choice.option {
              <button on.click={game.go_back(stop.beat, choice.option)}>
                {option_of(choice).label}
              </button>
            }
          </div>
        }
      </li>
    }
  </ol>
}
