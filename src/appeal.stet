// A solver's request that the editors pardon some missed days.
import json { Json }
import time

pub type Message = Text where 1 <= it.char_count() <= 500
pub type Status = open | moot | granted | declined
pub type Verdict = grant | decline

pub data Appeal {
  dates: List<time.Date>,  // Those that were missed when it was made, ascending.
  note: Message,
  made_at: Moment,

  // An appeal that's saved as open may have become moot since, so ask `appeals.status_of`.
  saved_status: Status = :open,
  answer: Message? = none,
  decided_at: Moment? = none,
}

// An appeal as its solver sees it.
pub data AppealView {
  id: Text,
  status: Status,
  dates: List<time.Date>,
  note: Text,
  made_at: Moment,
  answer: Text?,
  decided_at: Moment?,
}

pub AppealView is Json { writes_null = true }

pub fn Appeal.view(self, id: Str, status: Status) -> AppealView {
  AppealView {
    id,
    status,
    dates: @dates,
    note: @note,
    made_at: @made_at,
    answer: @answer,
    decided_at: @decided_at,
  }
}
