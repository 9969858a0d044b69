// The few words that name an effect, or what an option needs.
import ../rules/effect { Effect }
import ../rules/scene { Need }

pub fn for_effect(effect: Effect) -> Text {
  match effect {
    :gain(thing) => "+ {thing.label}"
    :lose(thing) => "− {thing.label}"
    :scar(scar) => "Scar: {scar.label}"
    :join(friend) => "{friend.label} joins"
    :leave(friend) => "{friend.label} leaves"
    :hear(item) => "News: {item.told}"
    :water(amount) => "{signed(amount)} water"
    :strength(amount) => "{signed(amount)} strength"
  }
}

fn signed(amount: Int) -> Text {
  if amount < 0 { "−{-amount}" } else { "+{amount}" }
}

// The words that follow "needs" or "with".
pub fn for_need(need: Need) -> Text? {
  match need {
    :nothing => none
    :thing(thing) => "{thing.phrase}"
    :companion(friend) => "{friend.phrase}"
    :news(_) => "the right news"
    :water(amount) => "{amount} water"
    :strength(amount) => "{amount} strength"
  }
}
