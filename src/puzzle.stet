// A daily puzzle, which is known by its date.
import time

// The first and last years are left out so that a puzzle's release and deadline can be written.
pub type PuzzleDate = time.Date where 1 <= it.year <= 9998
pub type Title = Text where 1 <= it.char_count() <= 200

pub data Puzzle {
  title: Title,
  published_at: Moment,
  is_withdrawn: Bool = false,
  was_restored: Bool = false,  // At least once. It may have been withdrawn again since.
}

// When the date begins in the earliest time zone, UTC+14.
pub fn release(date: time.Date) -> Moment { date.start_of_day() - 14h }

// When the date has ended in the latest time zone, UTC-12. So no flight costs a solver a day.
pub fn deadline(date: time.Date) -> Moment { date.start_of_day() + 36h }

// The time in which a puzzle can be solved on time.
pub data Window { release: Moment, deadline: Moment }

pub fn window(date: time.Date) -> Window {
  Window { release: release(date), deadline: deadline(date) }
}

// The last date whose puzzle has been released by `now`.
pub fn latest_released(now: Moment) -> time.Date { time.date(now + 14h) }

pub fn Puzzle.was_ever_withdrawn(self) -> Bool { @is_withdrawn or @was_restored }

// Nobody has to solve a puzzle that was ever withdrawn, or published only after its date ended in
// UTC.
pub fn Puzzle.can_break_streak(self, date: time.Date) -> Bool {
  not @was_ever_withdrawn() and @published_at < date.start_of_day() + 24h
}
