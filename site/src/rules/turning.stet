// Where a later ride leaves the one that it came from.
import ./life { Choice }

// At `beat` of ride number `from`, the reader takes `option` instead. `choices` has what they chose
// at each beat of that ride, in whichever life was theirs.
pub data Turning { from: Int, beat: Int, option: Int, choices: List<Choice?> }

// What the reader chose at a beat of the earlier ride. There's nothing at dusk or at night.
pub fn Turning.chosen_at(self, beat: Int) -> Choice? {
  claim result == if 0 <= beat < @choices.size { @choices[beat] } else { none }

  try @choices.get(beat)
}
