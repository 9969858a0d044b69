// Ways into the page, for its tests.
import json
import test_tabs { BrowserTab, open_blank_tab }

import ./rules/logbook { Logbook, Move }

// Week 30 is clear, rain, frost, heat, dust, storm and wind. It opens with the calf and the
// postman.
pub const week: u32 = 30

// Opens the page on a saved ride. Frames are few, since each has to be drawn.
pub fn resume(moves: [Move], seed: u32 = week) -> BrowserTab {
  tab = open_blank_tab()
  tab.set_frame_rate(10)
  tab.store(:local, "ride", "\{\"logbook\":{json.encode(Logbook { seed, moves })}}")
  tab.visit("/")
  tab
}
