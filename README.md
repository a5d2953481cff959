# Warmed by the Neighbors

A Seoul tower has 228 identical homes, and one heating bill can be twice another. This page draws
the facade with a made-up winter of meter readings. It counts each home's outside walls and unheated
neighbors, estimates what each adds, and shows what's left unexplained.

It's written in Stet, whose pages are experimental, and has only been tried in Chromium.

    stet run --watch    # serves it at http://127.0.0.1:8080, and needs Node 22.15 or later
    stet release        # writes the site to site/dist

## Limits

- **A reading above zero is trusted.** A meter that stops partway through a month looks like a home
  that used little. It's billed as read, and a vacant home can then pass for unheated. **If a meter
  is known to have stopped partway through a month, blank its reading for that month.**
- **A reading of zero is a failed meter.** The home is billed for the average, even if it's lived in
  and simply wasn't heated, as may happen in October. So is a vacant home with no reading.
- **One row puts a whole month on record.** Every home without a reading is then billed for it as a
  failed meter, as are the missing homes of a file that was cut off between rows.
- **What an exposure adds goes by degree days.** In a month that's heated much less than its weather
  suggests, sheltered homes seem to use too much, and can be listed as runs. If the heating came on
  late, give that month its true days of heating.
- **A whole line's fault only shows against its peers.** If both end lines are faulty alike, or one
  is and much of the other, that's still put down to "Corner wall", and so with most of a wing and
  the way it faces. Some of a fault under about 20% can be too. A line that uses too little isn't
  set apart, and lowers the rate that it shares.
- **A mild month only gives way to a colder one.** If every month on record is mild, the rates are
  as rough as those months are. So is the rate of an exposure that homes had only in mild months.
- **Three homes aren't always enough for a true rate.** If the faulty ones among them have a third
  or so of the readings, some of their fault is put down to the exposure, and from half, all of it
  can be. Readings from a mild month count for little in that, so one home in January can outweigh
  several in October.
- **A new vacancy can lower a neighbor's expected bill,** since the rates are fitted again.
- **Without a south wing, the unexplained line holds only part of what a wing adds.** Facing west
  and facing east are then unknown, and most of their cost is in the heat for a sheltered home,
  though an explanation says that it's in the unexplained line.
- **A column named `celsius`, `days`, `standing` or `price` is taken for that figure.** An older file
  that used one of those names for something else needs it renamed. Other columns are still ignored.
- **Figures can be dropped unasked.** A column with a name such as `price (won)` is ignored, so the
  usual price is billed, and "Make up another" discards typed figures that weren't saved.
- **The first click after typing a figure can be lost,** if Enter wasn't pressed and the table of
  homes moves as the figure takes effect.
- **An axis with one tick can round its label,** as in ₩6k for ₩5,500.
- **"Find a home" only searches the lit homes.** The table doesn't say that a brush is on, and "Clear
  filters" leaves it on.
- **The page isn't made for printing.** A long list of runs is cut off, and some of the charts' labels
  are missing or too pale to read.

## Using it

- **Pick a month,** or the whole winter, and color the homes by what was billed, what was expected,
  or the unexplained difference.
- **Click a home,** or use the arrow keys, to see its bill cause by cause, beside the homes that are
  exposed like it, which **List them** names. **Compare** explains the gap between any two bills.
- **Drag across the excess** to light those homes. Three or more in a stack are listed as a run to
  inspect, even with an empty home or a failed meter among them. Drag over floors, or click a wing,
  to narrow it down. Escape shows them all again.
- **Make up another** winter, look for its three hidden faults, and then check the answer under
  "What each exposure adds".
- **Weather and tariff** has each month's four figures. Change one and press Enter, or leave its
  field, and everything follows.
- **Save CSV** and **Open CSV** let you change the readings. The columns are `home`, `month`, `kwh`
  and `vacant`, and any of the four figures. A file that names one of those eight twice, in any case
  of letters, is refused by that name. Other columns are ignored, and may share a name. The tower is
  fixed, and nothing is kept after a reload.

## A winter's own months, weather and tariff

A month from October to April is *on record* if it has a reading above zero. One is enough, and gaps
are allowed. A file is refused if it has none, or has one with no heated home.

- Any other month has no bills, failed meters or vacancies, and no part in any estimate, chart,
  comparison or run. Its button is disabled, and gives no temperature.
- "All winter" means the months on record. If those aren't all seven, they're named on its button,
  in the headings and with the rates.
- If a newly opened file lacks the chosen month, its latest month is chosen.

| Column | Figure | Allowed | Usual |
|-|-|-|-|
| `celsius` | Mean outside temperature | −30.0 to 17.0, in tenths | See below |
| `days` | Days of heating | Whole, from 1 to the month's length (29 for February) | See below |
| `standing` | Standing charge | Whole won, 0 to 100,000 | 4,400 |
| `price` | Price of a kWh | 1 to 1,000 won, with up to two decimals | 97 |

| Usual | Oct | Nov | Dec | Jan | Feb | Mar | Apr |
|-|-|-|-|-|-|-|-|
| `celsius` | 14.6 | 8.2 | −0.6 | −3.4 | 1.8 | 5.4 | 12.0 |
| `days` | 31 | 30 | 31 | 31 | 28 | 31 | 30 |
| Most kWh in an unheated home | 50 | 140 | 280 | 320 | 220 | 190 | 90 |

- Exposures go by the month's own degree days, (18 − `celsius`) × `days`. The most kWh in an unheated
  home is the usual limit, times those, over the usual degree days, rounded down.
- Each month is billed and explained at its own tariff, with the whole standing charge, and rounded
  down to ₩10. "All winter" adds up the months. An excess is a percentage of kWh.
- On the page, a value that isn't allowed, or that would leave the month with no heated home, is
  refused with the reason, and the old figure stays.
- In a file, a figure may be on any of its month's rows, and a month with none has the usual one. A
  figure that isn't allowed, or differs from an earlier one for its month, refuses the file by its
  line, even in a month that isn't on record.
- A figure may be written as the page shows it, as in −3.4 or 4,400.
- "Save CSV" writes just the months on record, with their figures on every row. Opening a file
  replaces every figure, and "Make up another" restores the usual ones.
- The temperature chart moves months aside where they'd overlap, so read each one's own label.
- A made-up winter's readings come from the usual weather. So what it "really hides" follows a
  change of tariff, and not a change of weather.

### A price with decimals

- Zeros at the end don't matter. A finer price is refused, and never rounded. So is "96,58".
- A whole price is shown and saved as 97, and any other with two decimals, as 96.50.
- A bill is the standing charge plus the kWh at the exact price, rounded down to ₩10.
- Each line for heat is its kWh at the month's price, to the nearest won, with a half going away
  from zero. So is each rate, and what a made-up winter "really hides". Two unheated homes next door
  are one line, and are rounded once. What neighbors saved or cost adds up the rates as they're shown.
- **"Fractions of a won"** is a line that's only there when it's needed. Lines that are each rounded
  can add up to just under the bill, or to ₩10 or more above it. This line then has the fewest won
  that mend that, so that the explanation adds up, and "Rounded down to ₩10" takes off ₩0 to ₩9 a
  month. "All winter" adds up this line as it does the others.
- **One exception to the nearest won.** If a home is expected to use next to nothing, rounding its
  lines could put its expected bill below the standing charge, or below what it would be with fewer
  unheated neighbors. Just then, its line for a sheltered home's heat is raised by the few won that
  it lacks.

## Its rules, and what's proved

`stet prove` checks these for any readings, weather and tariffs. They're about the code in
site/src/rules, and say nothing about a call that panics. Two gaps apply to several of them:

- No proof says that an estimated rate is close to the truth. Expected bills, excesses and runs all
  rest on those rates.
- The expected bill, and the lines for a sheltered home, the frost guard, what's unexplained and the
  step to the average, are proved as they're first worked out. Copying them into a home's
  explanation, and adding each up over the winter, is only tested. The bill, the standing charge and
  the exposures' lines are proved in the finished explanation, for a month or the whole winter.

The rules:

- **Only homes that share a wall, a floor or a ceiling are neighbors.** It's proved that those are
  exactly the neighbors, against the tower measured in meters, and that none is counted twice. So a
  home on a diagonal or across a stairwell never counts. Telling a corner wall from one on a
  stairwell is only tested, and so is which way each home faces.
- **A vacancy applies only to its own months.** It's proved that each exposure's line in an
  explanation counts just the months in which the home had that exposure and wasn't itself unheated,
  each at its own price. It's proved too that the excess compares what was used with what was
  expected, in just the heated and metered months, to the nearest percent.
- **A meter that shows nothing is never taken for an unheated home.** One that stops partway through
  a month can be, as the first limit above says. It's proved that a missing or zero reading is a
  failed meter even in a vacant home, and that such a home:
  - is nobody's cold neighbor in that month. A neighbor is counted as unheated, once, just if it
    was so in some month of the period.
  - isn't given an unheated window. That takes being unheated in every month of the period.
  - has no frost guard's line, no excess and no blame for its neighbors' bills for that month.
  - is left out of the month's average, which is the heated homes' mean to the nearest kWh.
  - is left out of the estimates, which are fitted to just the heated homes' readings.
  - is no evidence for a run in that month. Each home that a winter's run counts was heated and
    metered at some time.
- **A vacant home with its heating on isn't unheated.** It's proved that a vacant home is heated if
  it used over 0.5 kWh for each of the month's degree days, and unheated if a working meter shows up
  to 0.45. The exact limit is proved to be the usual one, scaled to the month's degree days and
  rounded down. The usual limits and the usual weather themselves are only tested.
- **Nothing about one month changes what's billed in another.** It's proved that a month's bill, even
  for a failed meter, goes by just that month's readings, weather and tariff. But its expected
  bills, excesses and runs can change with another month, since the rates are fitted to all of
  them. That a mild month changes them little is only tested.
- **A month that isn't on record changes nothing.** It's proved that a period has just its months
  with a reading above zero, and that any other has no bill, failed meter or unheated home. Nor can
  its rows or figures move an estimate, an excess or a run. That it's left out of the charts and of a
  saved file is only tested.
- **A tariff changes only amounts of won.** It's proved that it never changes an estimate in kWh,
  who's unheated, an excess or which runs are found. Runs are listed by cost, so their order can
  change.
- **A change on the page touches one figure.** It's proved that after an accepted change, the month
  still has a heated home, and every reading and every other figure is as it was. Reading the number
  that was typed, and accepting every one that's allowed, are only tested.
- **Each explanation adds up exactly to the billed amount.** It's proved that the lines add up to
  each month's bill, at its own tariff and rounded down to ₩10, for what the meter showed, or for
  the average if it failed. The gap between two bills is proved right cause by cause. The expected
  bill is the bill without what's unexplained, the step to the average and the two lines for
  rounding. In a month, rounding down takes off under ₩10, and fractions of a won are at most ₩5.
  Each month has its whole standing charge, its expected bill is never below that, and a sheltered
  home's heat is never negative. The usual tariff is only tested.
- **No fraction of a won moves a bill.** It's proved that a bill is rounded down from the exact
  amount, and that a month's rates and lines for heat are their kWh at its price, to the nearest
  won. The one exception, for a sheltered home's heat, is proved to add no more than it has to. At a
  whole price, every such line is exact, and there's none for fractions. Reading, showing and saving
  a price are only tested.
- **A rate needs three homes.** It's proved that a rate is "Unknown" unless three or more different
  homes had that exposure in a month in which they were heated and metered, that the count of those
  homes is right, and that an unknown rate adds nothing to an explanation. The exposures that an
  explanation names as unknown are proved to be just those that the home had in a heated and metered
  month of the period. That a rate is known when it could be is only tested.
- **An unheated neighbor never lowers an expected bill.** It's proved that its rate is never below
  ₩0, and that while the estimates stay the same, more unheated neighbors can't lower a month's
  expected bill. But a new vacancy in the file changes the estimates too, and that can lower it.
- **A home is compared with just those that are exposed like it.** It's proved that they're all the
  other homes that, in every month of the period, were heated and metered, and matched it in
  corners, roof, cold floor and the number of unheated neighbors beside, above and below. So if this
  one was heated too, each paid the same for those as it did. They may face another way, and pay
  more or less for that. Their typical bill is only tested.
- **An unheated home doesn't make its floor look cheap.** It's proved that a bill with an unheated or
  unread month in it can't move a median bill. An empty home with its heating on still counts.
  Working out the median is only tested.
- **Every run is listed once and whole.** It's proved that the list has just the runs that are
  described below, each once and as long as it can be, with the costliest first, and that no home is
  in two. A run is proved to count just its brushed homes that used more than expected, and to name
  the rest as passed over. It's proved too that a brush lights a home with an excess just when that
  home is within it. A brush across every bar counts as none, and lists no runs. Working out a run's
  cost, its median and its monthly figures is only tested.

These are only tested:

- **The estimates.** They're exact for a test winter whose use follows its degree days with no
  noise, and if only some of its homes have readings, each is within 10 kWh or "Unknown". Over fifty
  made-up winters, each is on average within 25 kWh of January's true figure, which is from 53 to
  265 kWh. The made-up readings follow the same kind of model that's fitted to them, so a real tower
  would be explained less well.
- **Mild months.** Up to three of them, however they were heated, move none of the rates of ten
  made-up Januaries by more than 15 kWh.
- **Faults up a whole line.** With any line raised by 25% in eight made-up winters, January's runs
  count at least four in five of its heated homes in all, and no rate rises by over 20 kWh on average.
- **What neighbors saved a home, and what its vacancy cost them.** These, and every line of every
  home's explanation, are compared with a plain model in random winters that are thick with empty
  homes and failed meters, and have random months, weather and tariffs.
- **Reading and writing CSV files,** and that a saved file opens to the same bills and explanations.
- **All that the page draws and words,** and that it asks the rules about the home and the period
  that were chosen. Its tests read back the figures, lists, marks and charts for winters that can be
  worked out by hand, and add up every home's explanation as it's shown. In Chromium, they check
  that the tower's panel has one layout, and that each month's figures show whole, at widths from
  320 px up. The phone layout is for widths up to 760 px.

## What the brief left open

- A home is unheated if it's listed as vacant, and a working meter shows no more than a frost guard
  would use. A low reading alone isn't enough, and nor is a vacancy with the heating left on.
  The limits, which are given above, are about half a kWh for each degree day.
- A failed meter is billed for the month's average heated home. If that home really was empty, its
  neighbors' extra use shows as unexplained.
- A wall on a stairwell is neither an outside wall nor a neighbor.
- One robust regression is fitted to the whole winter, and scaled by each month's degree days. So
  December's readings help to estimate what a cold neighbor costs in March, though December's
  vacancies never count there.
- **A mild month has little say in the rates.** Each month is weighed by its degree days times its
  heated homes' median use. It counts in full if that's at least a third of the greatest month's,
  and otherwise in proportion, down to a thousandth. A usual October counts about 8%.
- **A fault up a whole line raises no rate.** After a first fit, each line is compared with its peers
  in each month. Those are the other corner homes for lines 01 and 12, and the rest of its wing for
  any other. It's taken as faulty if its median home has more left unexplained than theirs, by a
  tenth of their median use. That takes three heated homes on each side, and has to hold against
  just the peers off the end lines too, if there are any. The rates are then fitted again, allowing
  for those faults, which stay in their homes' unexplained lines.
- A heated home is expected to use at least 1 kWh a month. If the estimate comes to less, its line
  for a sheltered home's heat is raised.
- An exposure's rate is "Unknown" if any of these holds. It then adds nothing to any explanation, or
  to what neighbors saved or cost. An explanation names it, and so does a comparison, for each home.
  - Fewer than three different homes had it in a month in which they were heated and metered.
  - The readings can't tell it from another, as when a file has no south wing to compare with.
  - It's for an unheated neighbor, and would come to less than ₩0 in any month on record. Rates are
    rounded to whole kWh first, and one of ₩0 is known.
- Similar homes are exposed on the same sides, whichever way they face. Left and right count as the
  same side. A home that was unheated or unread for any of the period isn't compared.
- Under "All winter", a home that was never both heated and metered is drawn as a failed meter if
  its meter failed in even one month, with an "Ever unheated" corner if it was ever that. Its label
  and the table give its months of each.
- Under "All winter", a bill with unheated or unread months in it has its dot in the charts, but
  isn't in the median bill of its floor or wing.
- A run begins and ends on brushed homes that used more than expected, and needs three of those. It
  passes over one or two homes in a row that were unheated or unread in every month of the period,
  as often as it needs to. Three in a row end it, and so does any other home.
- A home that's passed over is inside the run's outline, and is named in its entry as unheated, a
  failed meter or both. It isn't lit, and has no part in the run's cost, its percentage or any of
  its monthly figures.
- "All winter" judges each home by the months in which it was heated and metered, and one is enough.

## The code

site/src/rules has the rules, with no vars or views. site/src/dashboard.stet has the state, and
site/src/views draws it. The gate is `stet prove --thorough` and `stet test --thorough --scripts`.

It uses Stet's look, data_table, range_slider, tooltips, toasts, uploads and icons. The explanation
and the rates are bar charts in a fixed order, so they aren't data tables. The month and color
buttons aren't widgets/tabs, since they change every panel and don't switch one. There's no
combobox, since the table's search finds a home. "Weather and tariff" is a data table with a field in
each cell. It isn't data_table's grid, which hides each field until its cell is opened, and whose
pasted blocks of cells would have to be refused a figure at a time.
