// The routes for the puzzle desk's calendar.
import error
import json { Json }
import time
import server/http { MaybeStaff, Request, Response, Staff }
import server/verbs { Verbs }
import ./access
import ./difficulty { Difficulty }
import ./puzzle { Puzzle, PuzzleDate, Title }
import ./state { database, State }

pub fn add_routes(edit router: http.Router<Text>) {
  router.read("GET /puzzles", list)
  router.write("PUT /puzzles/:date", publish)
  router.write("POST /puzzles/:date/withdraw", withdraw)
  router.write("POST /puzzles/:date/restore", restore)

  // This reads several plays for each of the puzzle's solvers.
  router.with(http.Options { cpu: 60s, time_limit: 60s }, group => {
    group.read("GET /puzzles/:date/difficulty", show_difficulty)
  })
}

data PuzzleView is Json {
  date: time.Date,
  title: Text,
  released_at: Moment,
  due_at: Moment,
  is_withdrawn: Bool,
  can_break_streak: Bool,
}

fn view(date: time.Date, entry: Puzzle) -> PuzzleView {
  PuzzleView {
    date,
    title: entry.title,
    released_at: puzzle.release(date),
    due_at: puzzle.deadline(date),
    is_withdrawn: entry.is_withdrawn,
    can_break_streak: entry.can_break_streak(date),
  }
}

pub type PageSize = Int where 1 <= it <= 400
pub data Paging is http.Query { from: Text = "", limit: PageSize = 50 }

data PuzzlePage { puzzles: List<PuzzleView>, next: Text? }
PuzzlePage is Json { writes_null = true }

// Newest first. Only editors see the puzzles that aren't released yet.
fn list(caller: MaybeStaff<Text>, request: Request, wanted: Paging) -> PuzzlePage {
  (is_editor, latest) = (caller.staff is not none, puzzle.latest_released(Clock.now()))
  database.read(request, state => {
    rows = if is_editor { state.puzzles.all() } else { state.puzzles.all().through(latest) }
    page = rows.reversed().page(wanted.from, wanted.limit, (date, entry) => view(date, entry))
    PuzzlePage { puzzles: page.items, next: page.next }
  })
}

data NewPuzzle is Json { title: Title }

// Publishing a date again only changes its title.
fn publish(editor: Staff<Text>, request: Request, date: PuzzleDate, new: NewPuzzle) -> Response {
  database.write(request, editor, (state, tx) => {
    existing = state.puzzles.get(date)
    entry = match existing {
      some(earlier) => Puzzle { ..earlier, title: new.title }
      none => Puzzle { title: new.title, published_at: tx.now }
    }

    state.puzzles.put(date, entry)
    http.json_of(if existing is none { 201 } else { 200 }, view(date, entry))
  })
}

fn withdraw(editor: Staff<Text>, request: Request, date: PuzzleDate) -> Response {
  database.write(request, editor, (state, _) => {
    http.json_of(200, view(date, mark_withdrawn(edit state, date)))
  })
}

pub fn mark_withdrawn(edit state: State, date: time.Date) -> Puzzle {
  entry = Puzzle { ..error.found(state.puzzles.get(date)), is_withdrawn: true }
  state.puzzles.put(date, entry)
  entry
}

fn restore(editor: Staff<Text>, request: Request, date: PuzzleDate) -> Response {
  database.write(request, editor, (state, _) => {
    http.json_of(200, view(date, mark_restored(edit state, date)))
  })
}

// Its solves count again, but its day stays excused, since solvers may have skipped it.
pub fn mark_restored(edit state: State, date: time.Date) -> Puzzle {
  // It changes just that puzzle, and only if it's withdrawn.
  spec earlier = (old state).puzzles.row(date)
  claim identical(state, State { ..old state, puzzles: state.puzzles })
  claim state.puzzles.differs_only_at(old state.puzzles, date)
  claim if earlier?.is_withdrawn != true { identical(state, old state) }
  claim if succeeds {
    state.puzzles.row(date) == result and not result.is_withdrawn and earlier?.title == result.title
  }

  found = error.found(state.puzzles.get(date))
  if not found.is_withdrawn { return found }
  entry = Puzzle { ..found, is_withdrawn: false, was_restored: true }
  state.puzzles.put(date, entry)
  entry
}

fn show_difficulty(editor: Staff<Text>, request: Request, date: PuzzleDate) -> Difficulty {
  database.read(request, state => {
    if not state.puzzles.has(date) { fail error.not_found() }
    access.difficulty_for(editor, state, date)
  })
}
