# Warmed by the Neighbors

A Seoul tower has 228 identical homes, and one heating bill can be twice another. This page draws
the facade with a made-up winter of meter readings. It counts each home's outside walls and unheated
neighbors, estimates what each adds, and shows what's left unexplained.

It's written in Stet, whose pages are experimental, and has only been tried in Chromium.

    stet run --watch    # serves it at http://127.0.0.1:8080, and needs Node 22.15 or later
    stet release        # writes the site to site/dist

## Using it

- **Pick a month,** or the whole winter, and color the homes by what was billed, what was expected,
  or the unexplained difference.
- **Click a home,** or use the arrow keys, to see its bill cause by cause, beside the homes that are
  exposed like it. **Compare** explains the gap between any two bills.
- **Drag across the excess** to light those homes. Three or more in a stack are listed as a run to
  inspect. Drag over floors, or click a wing, to narrow it down. Escape shows them all again.
- **Make up another** winter, look for its three hidden faults, and then check the answer under
  "What each exposure adds".
- **Save CSV** and **Open CSV** let you change the readings. The columns are `home`, `month`, `kwh`
  and `vacant`, and each month from October to April needs at least one heated home. The tower, the
  weather and the tariff are fixed, and nothing is kept after a reload.

## Its rules, and what's proved

`stet prove` checks these for every input. They're about the code in site/src/rules, and say nothing
about a call that panics. What the page draws from them is only tested.

- **Only homes that share a wall, a floor or a ceiling are neighbors.** It's proved that those are
  exactly the neighbors, against the tower measured in meters, and that none is counted twice. So a
  home on a diagonal or across a stairwell never counts.
- **A vacancy applies only to its own months.** It's proved that a home's exposure in a month depends
  only on that month's records of the homes that it touches, and that a month's explanation has no
  line for an exposure that it wasn't given. Passing it the right month's exposure is only tested.
- **A failed meter is never taken for an unheated home.** It's proved that a missing or zero reading
  is a failed meter even in a vacant home, that it's nobody's cold neighbor, and that no excess is
  measured for it. Leaving it out of the estimates is only tested.
- **Each explanation adds up exactly to the billed amount.** It's proved that the lines add up to
  the tariff's bill, for a month or the winter, and to the gap between two bills. A month's rounding
  line is under ₩10, so it can't hide a mistake. The average that a failed meter is billed for is
  only tested.
- **A run has no gaps, and none is missed.** It's proved that, among the homes it's given, the search
  lists just the unbroken stacks of three or more. Choosing those homes is only tested.

The estimates are only tested, and they are estimates. They're exact for a winter with no noise in
it. Over fifty made-up winters, each is on average within 25 kWh of January's true figure, which is
from 53 to 265 kWh. The made-up readings follow the same kind of model that's fitted to them, so a
real tower would be explained less well.

The page's tests read back its figures, lists and charts for a winter that can be worked out by
hand, and add up every home's explanation as it's shown.

## What the brief left open

- A home is unheated if it's listed as vacant, and a working meter shows no more than a frost guard
  would use. A low reading alone isn't enough, and nor is a vacancy with the heating left on.
  The limits are about half a kWh for each degree day:

  | Month | Oct | Nov | Dec | Jan | Feb | Mar | Apr |
  |-|-|-|-|-|-|-|-|
  | Most kWh in an unheated home | 50 | 140 | 280 | 320 | 220 | 190 | 90 |

- A failed meter is billed for the month's average heated home. If that home really was empty, its
  neighbors' extra use shows as unexplained.
- A wall on a stairwell is neither an outside wall nor a neighbor.
- One robust regression is fitted to the whole winter, and scaled by each month's degree days. So
  December's readings help to estimate what a cold neighbor costs in March, though December's
  vacancies never count there.
- Similar homes are exposed on the same sides, whichever way they face.
- An unheated home or a failed meter breaks a run in that month. "All winter" judges each home by
  the months in which it was heated and metered.

## The code

site/src/rules has the rules, with no vars or views. site/src/dashboard.stet has the state, and
site/src/views draws it. The gate is `stet prove --thorough` and `stet test --thorough --scripts`.

It uses Stet's look, data_table, range_slider, tooltips, toasts, uploads and icons. The explanation
and the rates are bar charts in a fixed order, so they aren't data tables. The month and color
buttons aren't widgets/tabs, since they change every panel and don't switch one. There's no
combobox, since the table's search finds a home.
