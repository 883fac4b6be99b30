// How hard a puzzle was. Each solver is compared with themselves, so it makes no difference whether
// a puzzle drew the experts or the beginners.
import json { Json }
import time
import ./access { Solver }
import ./pace
import ./play { Play }
import ./state { State }
import ./timing

const min_compared = 3

// It names no solver, and has no figure that comes from just one or two.
pub type Difficulty {
  date: time.Date,
  started: Int,
  finished: Int,
  finished_with_hints: Int,
  compared: Int,           // Those with both a comparable solve and a usual time.
  percent_of_usual: Int?,  // The median among them.
}
  claim @percent_of_usual is none or @compared >= 3

pub Difficulty is Json { writes_null = true }

pub type Tally {
  date: time.Date,
  started: Int = 0,
  finished: Int = 0,
  finished_with_hints: Int = 0,
  percents: List<Int> = [],
}

pub fn Tally.new(date: time.Date) -> Tally { Tally { date } }

pub fn Tally.add(edit self, state: State, solver: Solver, play: Play) {
  // The solver adds one figure at most, which compares this play with their own usual time.
  spec usual = pace.own_usual_ms(state, solver.id(), old @date)
  claim @date == old @date
    and (old @percents).is_prefix_of(@percents)
    and @percents.size <= old @percents.size + 1
  claim if play.first_finish is none {
    @percents == old @percents
  } else {
    pace.is_comparison(@percents.get(old @percents.size), timing.of(play, old @date), usual)
  }

  // No wrong clock puts a time into the difficulty.
  claim if timing.has_wrong_clock(play, old @date) { @percents == old @percents }

  @started += 1
  if play.first_finish is none { return }
  @finished += 1
  timed = timing.of(play, @date)
  if timed.hints > 0 { @finished_with_hints += 1 }
  if pace.compare(timed, pace.usual_ms(state, solver, @date)) is some(percent) {
    @percents.push(percent)
  }
}

pub fn Tally.difficulty(self) -> Difficulty {
  claim result.compared == @percents.size
  claim if @percents.size >= 3 { pace.is_median(result.percent_of_usual, @percents) }

  Difficulty {
    date: @date,
    started: @started,
    finished: @finished,
    finished_with_hints: @finished_with_hints,
    compared: @percents.size,
    percent_of_usual: if @percents.size >= min_compared { pace.median(@percents) } else { none },
  }
}
