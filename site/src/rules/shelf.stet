// All the rides of one week, and which of them is open. This is what the page saves.
import json { Json }

import ./logbook { Logbook, Move, carries_on }

// Rides are numbered from 1. The first has a field of its own, which was once all that was saved.
pub data Shelf { first: Logbook? = none, later: List<Logbook> = [], open: Int = 1 }
  where 1 <= open <= later.size + 1 and (first is not none or later.is_empty())

pub Shelf is Json { first as "logbook" }

pub fn Shelf.count(self) -> Int { Int(@first is not none) + @later.size }

pub fn Shelf.ride(self, number: Int) -> Logbook? {
  claim (result is not none) == (1 <= number <= @count())

  if number == 1 { @first } else if number > 1 { @later.get(number - 2) } else { none }
}

// Whether saving `next` in place of `saved` keeps every ride under its number, with all its moves.
pub spec fn loses_nothing(saved: Shelf, next: Shelf) -> Bool {
  next.later.size >= saved.later.size
    and (if saved.first is some(log) { next.first is some(kept) and carries_on(log, kept) })
    and every i, log in saved.later { carries_on(log, next.later[i]) }
}

// Writes a move in the open ride's logbook.
pub fn Shelf.record(edit self, move: Move) {
  claim loses_nothing(old self, self) and @open == old @open and @count() == old @count()
  claim every number: Int { number == @open or @ride(number) == old @ride(number) }
  claim if old @ride(@open) is some(log) {
    @ride(@open) is some(now) and now.moves == log.moves + [move]
  }

  if @open > 1 {
    @later[@open - 2].moves.push(move)
  } else if edit @first is some(log) {
    log.moves.push(move)
  }
}

// Adds a ride that leaves the open one at a turning, and opens it.
pub fn Shelf.go_back(edit self, beat: Int, option: Int) -> Bool {
  claim result == (old @ride(@open)?.gone_back(@open, beat, option) is not none)
  claim if result {
    @count() == old @count() + 1
      and @open == @count()
      and @ride(@open) == old @ride(@open)?.gone_back(@open, beat, option)
  } else {
    identical(self, old self)
  }

  // No ride that there was is touched.
  claim loses_nothing(old self, self)
  claim every number in 1..=old @count() { @ride(number) == old @ride(number) }

  log = @ride(@open)?.gone_back(@open, beat, option) else return false
  @later.push(log)
  @open = @later.size + 1
  true
}

// The ride to return to if the open one is dropped. Only the last can be, so no number changes.
pub fn Shelf.way_back(self) -> Int? {
  claim if result is some(number) { 1 <= number < @open == @count() }

  from = (try (try @later.last()).turning()).from
  if 1 <= from < @open and @open == @count() { from } else { none }
}

// Drops the open ride, and opens the one that it came from.
pub fn Shelf.drop_open(edit self) {
  claim if old @way_back() is some(from) {
    @open == from and @count() == old @count() - 1
  } else {
    identical(self, old self)
  }

  claim every number in 1..=@count() { @ride(number) == old @ride(number) }

  @open = @way_back() else return
  _ = @later.pop()
}
