import ../game
import ../stories/earlier_rides

// Marks a rider who repeats an earlier ride, and is nothing for any other.
pub view EchoMark(who: Int) {
  if earlier_rides.echo_mark(game.ride, who) is some(words) { <small class="echo">{words}</small> }
}
