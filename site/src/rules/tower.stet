// The shape of the tower: which homes there are, and what lies beyond each one's walls.
//
// There are three wings of four lines each, with a stairwell between one wing and the next. A line
// is a stack of homes, and home 1203 is on floor 12 of line 3.

pub const line_count = 12
pub const floor_count = 22
pub const lines_per_wing = 4

pub type Line = Int where 1 <= it <= line_count
pub type Floor = Int where 1 <= it <= floor_count

// A wing is named for the way that its living rooms face.
pub table Wing | label: Str {
  west         | "West"
  south        | "South"
  east         | "East"
}

pub table wing_of(line: Line) -> Wing {
  1..=4 => :west
  5..=8 => :south
  else  => :east
}

pub table top_floor(line: Line) -> Floor {
  1..=2  => 17
  3..=4  => 20
  5..=8  => 22
  9..=10 => 19
  else   => 16
}

// An open passage, two floors high, runs under the middle of the south wing.
pub table bottom_floor(line: Line) -> Floor {
  6..=7 => 3
  else  => 1
}

pub data Home { line: Line, floor: Floor } where bottom_floor(line) <= floor <= top_floor(line)

pub fn home_at(line: Int, floor: Int) -> Home? {
  known_line = try Line.of(line)
  known_floor = try Floor.of(floor)
  if floor < bottom_floor(known_line) or floor > top_floor(known_line) { return none }
  Home { line: known_line, floor: known_floor }
}

pub fn home_numbered(number: Int) -> Home? { home_at(number % 100, number / 100) }

pub fn Home.number(self) -> Int { @floor * 100 + @line }

pub fn Home.wing(self) -> Wing { wing_of(@line) }

// Every home, line by line and from the bottom up.
pub const homes: List<Home> = list_homes()

fn list_homes() -> List<Home> {
  var found = List<Home>()
  for line in 1..=line_count {
    for floor in bottom_floor(line)..=top_floor(line) { found.push(Home { line, floor }) }
  }

  found
}

// Left and right are as seen from the street. Every home's front and back are outside walls.
pub table Side | across: Int | up: Int {
  left         | -1          | 0
  right        | 1           | 0
  above        | 0           | 1
  below        | 0           | -1
}

pub fn Side.opposite(self) -> Side {
  claim result.across == -@across and result.up == -@up

  match self {
    :left => :right
    :right => :left
    :above => :below
    :below => :above
  }
}

pub type Beyond = home(Home) | stairwell | open_air | ground

pub fn Home.beyond(self, side: Side) -> Beyond {
  (line, floor) = (@line + side.across, @floor + side.up)
  if floor < 1 { return :ground }
  if Line.of(line) is some(next) and wing_of(next) != @wing() { return :stairwell }
  other = home_at(line, floor) else return :open_air
  :home(other)
}

pub fn Home.neighbor(self, side: Side) -> Home? {
  if @beyond(side) is :home(other) { other } else { none }
}

pub fn Home.neighbors(self) -> List<Home> {
  claim every other: Home { result.has(other) == share_a_surface(self, other) }
  claim result.all_distinct(other => other)

  Side.all.filter_map(side => @neighbor(side))
}

// The claims below measure the tower in meters, as a surveyor would, and don't use `beyond`. A home
// is 9 m wide and 3 m high, and a stairwell is 5 m wide.
spec fn left_edge(home: Home) -> Int { (home.line - 1) * 9 + (home.line - 1) / 4 * 5 }

spec fn overlap_across(a: Home, b: Home) -> Int {
  min(left_edge(a), left_edge(b)) + 9 - max(left_edge(a), left_edge(b))
}

spec fn overlap_up(a: Home, b: Home) -> Int {
  min(a.floor, b.floor) * 3 + 3 - max(a.floor, b.floor) * 3
}

// Homes that meet only along an edge, as diagonal ones do, share no surface.
pub spec fn share_a_surface(a: Home, b: Home) -> Bool {
  share_a_wall = overlap_across(a, b) == 0 and overlap_up(a, b) > 0
  share_a_slab = overlap_up(a, b) == 0 and overlap_across(a, b) > 0
  share_a_wall or share_a_slab
}

// Two homes are neighbors just when they share a wall, a floor or a ceiling.
pub proof fn neighbors_share_a_surface(home: Home, other: Home) {
  claim share_a_surface(home, other) == any side: Side { home.neighbor(side) == other }
}

pub proof fn no_neighbor_is_counted_twice(home: Home, side: Side, other_side: Side) {
  claim if home.neighbor(side) is not none and side != other_side {
    home.neighbor(side) != home.neighbor(other_side)
  }
}

pub proof fn every_home_is_listed_once() {
  claim every home: Home { homes.has(home) } by { is_listed(home) }
  claim homes.all_distinct(home => home)
}

proof fn is_listed(home: Home) {
  claim homes.has(home)

  prove homes.count(it => it == home) == 1
}

pub proof fn a_number_names_one_home(home: Home) { claim home_numbered(home.number()) == home }
