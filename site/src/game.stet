// The page's state. Only the logbooks are kept, and the ride and the screen follow from them.
import browser
import router
import storage

import ./picture/stage { leg_time }
import ./rules/calendar
import ./rules/link
import ./rules/logbook { Logbook, Move, play }
import ./rules/shelf { Shelf }

// `aftermath` tells what came of the last move, and `traveling` is the ride to the next halt.
pub type Screen = title | traveling | scene | aftermath | camp | ending

live saved = storage.slot("ride", Shelf {}, on.outside_change: start_afresh())

pub live rides = @saved.value

live logbook = @rides.ride(@rides.open) else Logbook { seed: 0 }

pub live ride = @logbook.replay()

// The link that the page was opened by, until it's been used.
pub live opened_by = link.parse(router.query("week"))

// Whether the reader is still reading what came of their last move.
var is_lingering = false

// The rider whose journal the reader has asked for, at the end of the week.
var picked: Int? = none

// Whether the journal is open.
pub var is_reading = false

// The screens have this as their key, so no question, pick or hover outlasts the ride it was about.
pub var fresh_starts = 0

pub live screen: Screen = if @rides.count() == 0 or @opened_by is :week(_) {
  :title
} else if travel.running {
  :traveling
} else if @is_lingering or @ride.hour() == :dusk {
  :aftermath
} else {
  match @ride.hour() {
    none => :ending
    some(:night) => :camp
    else => :scene
  }
}

// The beat that the screen is about.
pub live beat: Int = if @screen is :aftermath | :ending {
  max(@ride.beat - 1, 0)
} else {
  min(@ride.beat, calendar.beats - 1)
}

pub live day = calendar.day_of(@beat)

// What happened at the beat that's on the screen, unless it's still to come.
pub live event = @ride.yours().history.get(@beat)?.event

// In a later ride that hasn't reached its ending, this is the ride that it came from.
pub live way_back: Int? = if @screen == :ending { none } else { @rides.way_back() }

// Tonight's visitor stays at the wire after a deal, when someone else may have become more
// different.
pub live guest: Int? = if @screen == :ending and @picked is not none {
  @picked
} else if @screen == :ending and @ride.newest_echo() is some(echo) and echo != @ride.you {
  echo
} else if calendar.hour_of(@beat) != :night {
  none
} else if @event is some(:met(other, _)) {
  other
} else {
  @ride.visitor()
}

// Forgets what this tab was looking at, when it changes rides or another tab moves.
fn start_afresh() {
  @is_lingering = false
  @picked = none
  @is_reading = false
  @fresh_starts += 1
  travel.stop()
}

// Saves `next` in place of `shown`, the rides that this tab has. If another tab has saved
// something that this one hasn't heard of, that stands, and this tab catches up with it and returns
// false.
fn replace_rides(shown: Shelf, next: Shelf) -> Bool {
  is_replaced = @saved.change(newest => {
    if newest != shown { return false }
    newest = copy next
    true
  })

  if not is_replaced { start_afresh() }
  is_replaced
}

fn begin(shown: Shelf, seed: u32) {
  if not replace_rides(shown, Shelf { first: Logbook { seed } }) { return }
  leave_link()
  start_afresh()
  travel()
}

pub fn new_seed() -> u32 {
  // Every week has a number that a link can hold.
  claim result <= 999_999

  u32.wrap(Random.below(1_000_000))
}

// This is for the title screen, and never takes the place of a ride.
pub fn saddle_up() {
  begin(Shelf {}, if @opened_by is :week(seed) { seed } else { new_seed() })
}

// Takes the link out of the address, so that neither a reload nor the title screen offers it again.
pub fn leave_link() {
  if @opened_by == :absent { return }

  // A path that begins with two slashes isn't taken for this site's, so it gets an empty query.
  router.replace(Href.on_this_site(window.location.pathname) else "?")
}

// Only a page that opens on the title screen says that its link is broken.
task leave_broken_link {
  run while @opened_by == :broken and @screen != :title

  leave_link()
}

// These three erase rides, so the claim in app.stet has views/erasing.stet ask first.
pub fn begin_again(seed: u32) { begin(copy @rides, seed) }

pub fn abandon() {
  if replace_rides(copy @rides, Shelf {}) { start_afresh() }
}

pub fn drop_ride() {
  shown = copy @rides
  var next = copy shown
  next.drop_open()
  if replace_rides(shown, next) { start_afresh() }
}

pub fn open_ride(number: Int) {
  shown = copy @rides
  if 1 <= number <= shown.count() and replace_rides(shown, Shelf { ..shown, open: number }) {
    start_afresh()
  }
}

pub fn open_journal() { @is_reading = true }

pub fn close_journal() { @is_reading = false }

pub fn pick(who: Int) { @picked = who }

// Does nothing if the move can't be made now.
pub fn make(move: Move) {
  shown = copy @rides
  var trial = copy @ride, next = copy shown
  if shown.count() == 0 or not play(edit trial, move) { return }
  next.record(move)
  @is_lingering = replace_rides(shown, next)
}

// Begins a new ride at a turning of the open one, with what came of taking `option` there.
pub fn go_back(beat: Int, option: Int) {
  shown = copy @rides
  var next = copy shown
  if not next.go_back(beat, option) or not replace_rides(shown, next) { return }
  start_afresh()
  @is_lingering = true
  Window.scroll_to("top")
}

// Leaves the aftermath of a move, for whatever comes next.
pub fn ride_on() {
  if @ride.hour() == :dusk { make(:make_camp) }
  @is_lingering = false
  if @ride.hour() is not none { travel() }
}

action travel() {
  restart if running

  await sleep(leg_time)
}
