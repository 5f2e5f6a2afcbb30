// A series of five sheets. It's just the tries that have ended, and all else follows from those.
import ./pen { Lookahead }
import ./pendulum { steps_per_second }
import ./round { Goal, Round }

// The claims write out the five sheets, their goals, the 60 seconds and the 2 points on purpose, so
// that a slip in the code's numbers can't change them too.
pub const sheets = 5
pub const max_misses = 3

pub type Sheet = Int where 1 <= it <= sheets

table goal_of(sheet: Sheet) -> Goal {
  1 => 4
  2 => 6
  3 => 8
  4 => 11
  5 => 14
}

pub data Try { sheet: Sheet, round: Round }

pub type Series { pub readonly tries: List<Try> = [] }
  // Each try was played to its end, and for the goal of the first sheet that hadn't been cleared.
  claim every played in @tries {
    played.round.is_over() and played.round.goal == goal_of(played.sheet)
  }
  claim every at, played in @tries {
    played.sheet == 1 + @tries[..at].count(earlier => earlier.round.is_cleared())
  }

  // No sheet is skipped, and none is cleared twice.
  claim every sheet in 1..=5 {
    @tries.count(played => played.clears(sheet))
      == if sheet <= @tries.count(played => played.round.is_cleared()) { 1 } else { 0 }
  }

// Whether this try hit all the targets that the sheet asks for, within 60 seconds.
spec fn Try.clears(self, sheet: Int) -> Bool {
  @sheet == sheet
    and @round.score.hits == [4, 6, 8, 11, 14][@sheet - 1]
    and @round.steps_taken <= 60 * steps_per_second
}

pub fn Series.new() -> Series { Series {} }

pub fn Series.sheets_cleared(self) -> Int { @tries.count(played => played.round.is_cleared()) }

pub fn Series.misses(self) -> Int { @tries.size - @sheets_cleared() }

pub fn Series.total(self) -> Int {
  claim result == @tries.sum(played => if played.clears(played.sheet) {
    played.round.score.points + 2 * played.round.paper.ink
  } else {
    0
  })

  @tries.sum(played => if played.round.is_cleared() { played.round.points() } else { 0 })
}

pub fn Series.is_won(self) -> Bool { @sheets_cleared() >= sheets }

pub fn Series.is_over(self) -> Bool { @is_won() or @misses() >= max_misses }

// The first sheet that hasn't been cleared.
pub fn Series.next_sheet(self) -> Sheet {
  proved require not @is_over()
  claim every sheet in 1..=5 {
    @tries.count(played => played.clears(sheet)) == if sheet < result { 1 } else { 0 }
  }

  @sheets_cleared() + 1
}

pub fn Series.next_goal(self) -> Goal {
  proved require not @is_over()

  goal_of(@next_sheet())
}

// A fresh try at that sheet. The series numbered `seed` plays five rounds from that number on.
pub fn Series.next_try(self, seed: u32, lookahead: Lookahead) -> Round {
  proved require not @is_over()

  Round.new(seed +% u32(@next_sheet() - 1), @next_goal(), lookahead)
}

pub spec fn Series.is_waiting_for(self, round: Round) -> Bool {
  not @is_over() and round.goal == goal_of(@next_sheet())
}

pub fn Series.record(edit self, take ended: Round) {
  proved require @is_waiting_for(ended), ended.is_over()

  @tries.push(Try { sheet: @next_sheet(), round: ended })
}
