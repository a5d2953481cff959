// The homes that are lit: those that pass the brush on every chart.
import ./survey { Report }
import ./tower { Wing }

// The histogram of excess runs between these percentages. Anything beyond them is in an end bar.
pub const lowest_excess = -30
pub const highest_excess = 50
pub const bar_width = 2
pub const bar_count = (highest_excess - lowest_excess) / bar_width

pub fn bar_of(excess: Int) -> Int {
  claim 0 <= result < bar_count

  (excess.clamp(lowest_excess, highest_excess - 1) - lowest_excess) / bar_width
}

// The least excess that belongs in a bar, other than the first.
pub fn edge_of(bar: Int) -> Int { lowest_excess + bar * bar_width }

// An excess from `from`, up to but not including `below`. An end that's at its limit is open.
pub data Band { from: Int = lowest_excess, below: Int = highest_excess } where from <= below

pub fn Band.is_brushed(self) -> Bool { @from > lowest_excess or @below < highest_excess }

pub fn Band.has_bar(self, bar: Int) -> Bool { @from <= edge_of(bar) < @below }

// It takes in at least one bar, and ends at the bars' edges, as the brush and the slider do.
spec fn Band.is_whole_bars(self) -> Bool {
  lowest_excess <= @from < @below <= highest_excess and @from % 2 == 0 and @below % 2 == 0
}

// Habits alone seldom put a home this far above what's expected.
pub const suspicious = Band { from: 12 }

pub data Floors { bottom: Int = 1, top: Int = tower.floor_count } where bottom <= top

pub data Selection { band: Band = Band {}, floors: Floors = Floors {}, wing: Wing? = none }

pub fn Selection.has(self, report: Report) -> Bool {
  // An empty home or a failed meter has no excess, so no brush on the excess lights it.
  claim if @band.is_brushed() and report.excess is none { not result }
  claim if self == (Selection {}) { result }

  // A home with an excess is lit just when it's on the floors, in the wing and in the band.
  claim if report.excess is some(excess) and @band.is_whole_bars() {
    result
      == (@floors.bottom <= report.home.floor <= @floors.top
        and (@wing is none or @wing == report.home.wing())
        and (@band.from == lowest_excess or @band.from <= excess)
        and (@band.below == highest_excess or excess < @band.below))
  }

  is_in_band =
    not @band.is_brushed() or (report.excess is some(excess) and @band.has_bar(bar_of(excess)))
  is_in_wing = @wing is none or @wing == report.home.wing()
  is_in_band and is_in_wing and @floors.bottom <= report.home.floor <= @floors.top
}

pub fn count_by_bar(reports: [Report]) -> List<Int> {
  var counts = List.filled(bar_count, 0)
  for excess in reports.filter_map(report => report.excess) { counts[bar_of(excess)] += 1 }
  counts
}

expect [-90, -29, -28, -1, 0, 11, 12, 48, 400].map(bar_of) == [0, 0, 1, 14, 15, 20, 21, 39, 39]
expect suspicious.has_bar(bar_of(12)) and suspicious.has_bar(bar_of(400))
expect not suspicious.has_bar(bar_of(11)) and not Band { below: 12 }.has_bar(bar_of(12))
