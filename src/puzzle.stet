// A daily puzzle, which is known by its date.
import time

// The first and last years are left out so that a puzzle's release and deadline can be written.
pub type PuzzleDate = time.Date where 1 <= it.year <= 9998
pub type Title = Text where 1 <= it.char_count() <= 200

pub data Puzzle { title: Title, published_at: Moment }

// When the date begins in the earliest time zone, UTC+14.
pub fn release(date: time.Date) -> Moment { date.start_of_day() - 14h }

// When the date has ended in the latest time zone, UTC-12. So no flight costs a solver a day.
pub fn deadline(date: time.Date) -> Moment { date.start_of_day() + 36h }
