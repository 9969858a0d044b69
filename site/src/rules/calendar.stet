// The week is a row of beats, and every rider's history has one entry for each beat that has
// passed.

pub const days = 7
pub const beats_a_day = 4
pub const beats: Int = days * beats_a_day

// There's a choice in the morning and another in the afternoon. The weather takes its toll at dusk,
// and a visitor comes at night.
pub type Hour = morning | afternoon | dusk | night

// Days count from 0.
pub fn day_of(beat: Int) -> Int {
  claim if beat >= 0 { 4 * result <= beat < 4 * (result + 1) }

  beat / beats_a_day
}

pub fn hour_of(beat: Int) -> Hour {
  claim if beat >= 0 {
    result == [Hour.morning, :afternoon, :dusk, :night][beat % 4]
  }

  Hour.all[beat.floor_mod(beats_a_day)]
}

// The last camp has a gate, so that a reader can choose which life to finish in.
pub table has_gate(day: Int) -> Bool {
  1 or 4 or 6 => true
  else        => false
}

expect (day_of(3), hour_of(3)) == (0, :night)
expect (day_of(4), hour_of(4)) == (1, :morning)
