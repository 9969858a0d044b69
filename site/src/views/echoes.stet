import ../game
import ../stories/journal

// Marks a rider who repeats an earlier ride, and is nothing for any other.
pub view EchoMark(who: Int) {
  if journal.echo_mark(game.ride, who) is some(words) { <small class="echo">{words}</small> }
}
