// A series of five sheets. It's just the tries that have ended, and all else follows from those.
import ./round { Goal, Round }

pub const sheets = 5
pub const max_misses = 3

pub type Sheet = Int where 1 <= it <= sheets

table goal_of(sheet: Sheet) -> Goal {
  1 => 4
  2 => 6
  3 => 8
  4 => 11
  5 => 14
}

pub data Try { sheet: Sheet, round: Round }

pub type Series { pub readonly tries: List<Try> = [] }

pub fn Series.new() -> Series { Series {} }

pub fn Series.sheets_cleared(self) -> Int { @tries.count(played => played.round.is_cleared()) }

pub fn Series.misses(self) -> Int { @tries.size - @sheets_cleared() }

pub fn Series.total(self) -> Int {
  @tries.sum(played => if played.round.is_cleared() { played.round.points() } else { 0 })
}

pub fn Series.is_won(self) -> Bool { @sheets_cleared() >= sheets }

pub fn Series.is_over(self) -> Bool { @is_won() or @misses() >= max_misses }

// The first sheet that hasn't been cleared.
pub fn Series.next_sheet(self) -> Sheet {
  proved require not @is_over()

  @sheets_cleared() + 1
}

// A fresh try at that sheet. The series numbered `seed` plays five rounds from that number on.
pub fn Series.next_try(self, seed: u32) -> Round {
  proved require not @is_over()

  sheet = @next_sheet()
  Round.new(seed +% u32(sheet - 1), goal_of(sheet))
}

pub fn Series.record(edit self, take ended: Round) {
  proved require not @is_over()

  @tries.push(Try { sheet: @next_sheet(), round: ended })
}
