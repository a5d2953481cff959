// Where things go in the drawing of the facade. The charts beside and below it use the same
// measures, so that their floors and wings line up with it.
import ../rules/tower { Line, Wing }

pub const home_width = 42
pub const home_height = 21
pub const stairwell_width = 18
pub const margin = 36
pub const ground = 52 + tower.floor_count * home_height

pub const width = 2 * margin + tower.line_count * home_width + 2 * stairwell_width
pub const height = ground + 26
pub const wing_width = tower.lines_per_wing * home_width

pub fn left_of(line: Line) -> Int {
  margin + (line - 1) * home_width + Int(tower.wing_of(line)) * stairwell_width
}

pub fn left_of_wing(wing: Wing) -> Int { margin + Int(wing) * (wing_width + stairwell_width) }

pub fn top_of(floor: Int) -> Int { ground - floor * home_height }

pub fn middle_of(floor: Int) -> Int { top_of(floor) + home_height / 2 }
