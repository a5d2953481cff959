// The parts of the drawing that don't depend on the readings.
import ../rules/tower
import ./layout { ground, home_height, home_width, left_of, top_of }

// Namsan and its tower, behind the roofs of the city.
pub view Skyline() {
  <g transform="translate(0 {ground})">
    <circle class="moon" cx="86" cy="-478" r="13"/>
    <path class="far" d="M330 0C400-170 470-360 536-366S590-220 612 0z"/>
    <path class="far" d="M533-364l2-62h-6v-6h-2v-9h6v-6h4l1-38 1 38h4v6h6v9h-2v6h-6l2 62z"/>
    <path class="lamp" d="M529-437h18"/>
    <path class="near" d="M2 0v-128h14v-34h28V0zM560 0v-158h30v46h20V0zM250 0v-42h110V0z"/>
    <path class="stars" d="M28-440h0M150-498h0M182-462h0M52-398h0M432-492h0M470-446h0M586-480h0"/>
  </g>
}

// The concrete, with the stairwells, the passage's pillars, and the numbers of floors and lines.
pub view Shell() {
  for wing in [tower.Wing.south, tower.Wing.east] {
    (x, y) = (layout.left_of_wing(wing) - layout.stairwell_width, top_of(tower.floor_count) - 18)
    <rect class="stairwell" x={x} y={y} width={layout.stairwell_width} height={ground - y}/>
    <path class="stair-lights" d="M{x + layout.stairwell_width / 2} {y + 25}V{ground}"/>
  }
  for line in 1..=tower.line_count {
    (x, y) = (left_of(line), top_of(tower.top_floor(line)))
    floors = tower.top_floor(line) - tower.bottom_floor(line) + 1
    <rect class="concrete" x={x} y={y} width={home_width} height={floors * home_height}/>
    <rect class="parapet" x={x} y={y - 4} width={home_width} height="4"/>
    <text x={x + home_width / 2} y={ground + 17}>{line.zero_pad(2)}</text>
  }
  <rect class="concrete" x={left_of(7) - 3} y={top_of(2)} width="6" height={2 * home_height}/>
  <path class="street" d="M0 {ground + 1}H{layout.width}"/>

  // The first two lines stop short of floor 20, so its label is beside the third.
  for (floor, line) in [(1, 1), (5, 1), (10, 1), (15, 1), (20, 3)] key floor {
    <text class="floor" x={left_of(tower.Line(line)) - 16} y={layout.middle_of(floor) + 4}>
      "{floor}F"
    </text>
  }
}
