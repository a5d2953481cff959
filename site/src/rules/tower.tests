import ./helpers { numbered }

fn neighbors_of(number: Int) -> List<Int> {
  Side.all.filter_map(side => numbered(number).neighbor(side)?.number())
}

expect homes.size == 2 * (17 + 20 + 22 + 20 + 19 + 16)
expect [106, 207, 1801, 2305, 113, 100, 5, -101].all(number => home_numbered(number) is none)

test "a home in the middle has four neighbors, and none is diagonal" {
  expect neighbors_of(1002) == [1001, 1003, 1102, 902]
}

test "homes on either side of a stairwell aren't neighbors" {
  expect neighbors_of(1004) == [1003, 1104, 904]
  expect numbered(1005).beyond(:left) == :stairwell
  expect numbered(2208).beyond(:right) == :stairwell
}

test "the last home of a floor isn't next to the first of the floor above" {
  expect neighbors_of(512) == [511, 612, 412]
}

test "a step in the roof leaves a wall in the open" {
  expect numbered(1703).beyond(:left) == :home(numbered(1702))
  expect numbered(1803).beyond(:left) == :open_air
  expect numbered(1702).beyond(:above) == :open_air
}

test "the passage leaves walls and floors in the open" {
  expect numbered(205).beyond(:right) == :open_air
  expect numbered(306).beyond(:below) == :open_air
  expect numbered(105).beyond(:below) == :ground
}
