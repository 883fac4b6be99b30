// The routes for the puzzle desk's calendar.
import json { Json }
import time
import server/http { Request, Response, Staff }
import server/verbs { Verbs }
import ./puzzle { Puzzle, PuzzleDate, Title }
import ./state { database }

pub fn add_routes(edit router: http.Router<Text>) { router.write("PUT /puzzles/:date", publish) }

data PuzzleView is Json { date: time.Date, title: Text, released_at: Moment, due_at: Moment }

fn view(date: time.Date, entry: Puzzle) -> PuzzleView {
  PuzzleView {
    date,
    title: entry.title,
    released_at: puzzle.release(date),
    due_at: puzzle.deadline(date),
  }
}

data NewPuzzle is Json { title: Title }

// Publishing a date again only changes its title.
fn publish(editor: Staff<Text>, request: Request, date: PuzzleDate, new: NewPuzzle) -> Response {
  database.write(request, editor, (state, tx) => {
    existing = state.puzzles.get(date)
    entry = match existing {
      some(earlier) => Puzzle { ..earlier, title: new.title }
      none => Puzzle { title: new.title, published_at: tx.now }
    }

    state.puzzles.put(date, entry)
    http.json_of(if existing is none { 201 } else { 200 }, view(date, entry))
  })
}
