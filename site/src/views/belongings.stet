// A rider's circumstances, and changes to them.
import ../rules/effect { Effect }
import ../rules/life { Life }
import ../rules/rider { Rider, full }
import ../stories/labels
import ../stories/uses { use_of }

// Next to another rider, what both have is dimmed, and things can be picked for a trade. A pick is
// a place in the pack, since a rider can have two of a thing. The words for a thing go by the
// life in `told_to`.
pub view Circumstances(
  rider: Rider,
  told_to: Life,
  beside: Rider? = none,
  picked: Int? = none,
  on.pick: Int,
) {
  live other = beside else Rider {}

  <dl class="circumstances" class.compared={beside is not none}>
    <div class="supplies">
      <Meter label="Water" level={rider.water}/>
      <Meter label="Strength" level={rider.strength}/>
    </div>
    <Row label="Pack" kind="things" is_empty={rider.things.is_empty()}>
      for index, thing in rider.things key index {
        if beside is none {
          <li class="tag" data-tip={use_of(thing, told_to)} tabindex="0">{thing.label}</li>
        } else {
          <li class.shared={rider.things[..index].count(it => it == thing) < @other.count(thing)}>
            <button
              class="plain tag"
              data-tip={use_of(thing, told_to)}
              aria-pressed={index == picked}
              on.click={on.pick(index)}
            >
              {thing.label}
            </button>
          </li>
        }
      }
    </Row>
    <Row label="Company" kind="companions" is_empty={rider.companions.is_empty()}>
      for friend in rider.companions {
        <li class="tag" class.shared={@other.companions.has(friend)}>{friend.label}</li>
      }
    </Row>
    <Row label="Scars" kind="scars" is_empty={rider.scars.is_empty()}>
      for scar in rider.scars {
        <li class="tag" class.shared={@other.scars.has(scar)}>{scar.label}</li>
      }
    </Row>
    <Row label="News" kind="news" is_empty={rider.news.is_empty()}>
      for item in rider.news {
        <li class="tag" class.shared={@other.news.has(item)} data-tip={item.told} tabindex="0">
          {item.label}
        </li>
      }
    </Row>
  </dl>
}

view Row(label: Str, kind: Literal, is_empty: Bool, children: view()) {
  <div class="fact {kind}">
    <dt>{label}</dt>
    <dd>
      if is_empty { <span class="nothing">"none"</span> } else { <ul>children()</ul> }
    </dd>
  </div>
}

view Meter(label: Str, level: Int) {
  <div class="fact">
    <dt>{label}</dt>
    <dd class="meter" role="img" aria-label="{label}: {level} of {full}">
      for pip in 0..full { <i class.filled={pip < level}></i> }
    </dd>
  </div>
}

pub view Changes(effects: [Effect]) {
  if not effects.is_empty() {
    <ul class="changes">
      for index, effect in effects key index {
        <li class="tag" class.loss={is_loss(effect)}>{labels.for_effect(effect)}</li>
      }
    </ul>
  }
}

fn is_loss(effect: Effect) -> Bool {
  match effect {
    :lose(_) | :scar(_) | :leave(_) => true
    :water(amount) | :strength(amount) => amount < 0
    else => false
  }
}
