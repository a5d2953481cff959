# Warmed by the Neighbors

A Seoul tower has 228 identical homes, and one heating bill can be twice another. This page helps
the building's manager to explain why. It draws the facade with a winter of meter readings, counts
each home's outside walls and unheated neighbors, and estimates what each adds to a bill. What's
left unexplained shows where to look for a fault.

## Starting it

The page runs in the browser, with no server of its own. It's written in Stet.

    stet run --watch    # serves it at http://127.0.0.1:8080, and needs Node 22.15 or later
    stet release        # writes the site to site/dist

## A first visit

The tower has three wings, which face west, south and east. Each wing has four *lines*, which are
stacks of homes, so home 1311 is on floor 13 of line 11. The page opens on January of a made-up
winter.

**Explain a bill.** Click a home, or move with the arrow keys. Home 1311 is already chosen, and its
explanation has these *items*:

    Standing charge               +₩4,400
    Heat for a sheltered home    +₩95,351
    Faces east                    +₩8,245
    Unheated home next door      +₩10,282
    Expected bill                ₩118,278
    Unexplained                   +₩7,275
    Rounded down to ₩10               −₩3
    Billed                       ₩125,550

A *sheltered home* faces south, and has a heated neighbor or a stairwell on every side. Each way in
which a home differs from that is an *exposure*, and what it adds is that exposure's *rate*. This
home used 6% more heat than its exposures explain, which is its *excess*.

**Find where to inspect.** Press "Brush +12% and up". A *brush* lights the homes in some range, here
the 25 with an excess of 12% or more. One home's excess may be a habit, but three or more above one
another make a *run*, which points to something that they share. The page lists three runs:

    Line 12, floors 9 to 15
    Line 05, floors 15 to 20
    Line 03, floors 11 to 16

To check them, turn on "Show what this made-up winter really hides".

**Open your own readings.** Save this as mine.csv, and choose it with "Open CSV".

```csv
home,month,kwh,vacant
1006,January,1000,no
1106,January,1200,no
1206,January,80,yes
1306,January,,no
```

Home 1006 is billed ₩101,400, and 1106 ₩120,800. Home 1206 stood empty and unheated, and pays
₩12,160. Home 1306 has no reading, so it pays ₩111,100 for the average, as do all the homes that the
file leaves out. Every rate is "Unknown", since two heated homes are too few to learn from. For a
whole winter to edit, press "Make up another" and then "Save CSV".

### The other controls

- Pick a month or "All winter", and color the homes by what was billed, expected or unexplained.
- "Compare" explains the gap between two bills, and "List them" names the homes exposed like this
  one.
- Drag across the chart of excess to brush it. Drag over floors, or click a wing, to narrow that
  down. Escape shows every home again.
- Under "Weather and tariff", change a figure and press Enter, or leave its field, and the whole
  page follows.
- "Make up another" makes a new winter, with three hidden faults and the usual weather and tariff.

## The rules

### Months, weather and tariff

A month from October to April is *on record* if it has a reading above zero. One reading is enough,
and the months may have gaps. Any other month has no bills, failed meters or vacancies, and no part
in any estimate, chart, comparison or run. Its button is disabled, and gives no temperature. The
*period* that's shown is a month or "All winter", which means the months on record. If those aren't
all seven, they're named on its button, in the headings and with the rates.

Each month has four figures of its own.

| Name | Figure | Allowed | Usual |
|-|-|-|-|
| `celsius` | Mean outside temperature | −30.0 to 17.0, in tenths | See below |
| `days` | Days of heating | Whole, from 1 to the month's length (29 for February) | See below |
| `standing` | Standing charge | Whole won, 0 to 100,000 | 4,400 |
| `price` | Price of a kWh | 1 to 1,000 won, with up to two decimals | 97 |

| Usual | Oct | Nov | Dec | Jan | Feb | Mar | Apr |
|-|-|-|-|-|-|-|-|
| `celsius` | 14.6 | 8.2 | −0.6 | −3.4 | 1.8 | 5.4 | 12.0 |
| `days` | 31 | 30 | 31 | 31 | 28 | 31 | 30 |
| Frost limit, in kWh | 50 | 140 | 280 | 320 | 220 | 190 | 90 |

- A month's *degree days* measure how cold it was, and are (18 − `celsius`) × `days`.
- Its *frost limit* is the most that an empty home's frost guard uses to keep the pipes from
  freezing. That's the usual limit, times the month's degree days, over the usual degree days,
  rounded down.
- A figure may be written as the page shows it, as in −3.4 or 4,400. Zeros at the end of a price
  don't matter, but a finer price is refused and never rounded, and so is "96,58". A whole price is
  shown and saved as 97, and any other with two decimals, as 96.50.
- On the page, a figure is refused if it isn't allowed, or would leave its month with no heated
  home. The page gives the reason, and the old figure stays.
- A made-up winter's readings come from the usual weather. So what it "really hides" follows a
  change of tariff, and not a change of weather.

### Heated homes, unheated homes and failed meters

In each month, a home is just one of these.

- It has a **failed meter** if its reading is missing or zero, even if it's vacant. It's never taken
  for an unheated home.
- It's **unheated** if it's listed as vacant in that month, and its reading is above zero and within
  the frost limit. A low reading alone isn't enough, and nor is a vacancy with the heating left on.
- Otherwise it's **heated**.

### Neighbors and exposures

Only homes that share a wall, a floor or a ceiling are neighbors. A home on a diagonal isn't one,
and a wall on a stairwell is neither an outside wall nor a neighbor.

There are eight exposures. Five go by the building: a corner wall, a roof, the ground or a passage
below, facing west and facing east. The others are an unheated neighbor next door, above and below,
and each counts only in the months when that neighbor was unheated.

### Rates

One robust regression is fitted to the heated homes' readings for the whole winter, and scaled by
each month's degree days. So December's readings help to estimate what an unheated neighbor costs in
March.

- **A mild month has little say.** Each month is weighed by its degree days times its heated homes'
  median use. It counts in full if that's at least a third of the greatest month's, and otherwise in
  proportion, down to a thousandth. A usual October counts about 8%.
- **A fault up a whole line raises no rate.** After a first fit, each line is compared with its
  peers in each month. Those are the other corner homes for lines 01 and 12, and the rest of its
  wing for any other. It's taken as faulty if its median home has more left unexplained than theirs,
  by a tenth of their median use. That takes three heated homes on each side, and has to hold
  against just the peers off the end lines too, if there are any. The rates are then fitted again,
  allowing for those faults, which stay unexplained in their homes' bills.
- **A rate may be "Unknown".** It then adds nothing to any explanation, or to what neighbors saved
  or cost. An explanation names it, and so does a comparison, for each home. A rate is unknown if
  any of these holds.
  - Fewer than three different homes had the exposure in a month in which they were heated.
  - The readings can't tell it from another, as when a file has no south wing to compare with.
  - It's for an unheated neighbor, and would come to less than ₩0 in any month on record. Rates are
    rounded to whole kWh first, and one of ₩0 is known.

### Bills and explanations

A month's bill is its whole standing charge plus the kWh at its exact price, rounded down to ₩10. A
home with a failed meter is billed for the mean use of the month's heated homes, to the nearest kWh.
Each explanation adds up exactly to its bill, and "All winter" adds up the months, item by item.

- The expected bill is the standing charge, a sheltered home's heat and the home's exposures. The
  rest of a heated home's use is "Unexplained", and a failed meter has the step to the average in
  its place. An unheated home has just the standing charge and its frost guard, before rounding.
- A heated home is expected to use at least 1 kWh a month. If the estimate comes to less, its item
  for a sheltered home's heat is raised.
- An excess is a percentage of the expected kWh, to the nearest percent. It goes by just the months
  in which the home was heated, and one is enough.
- Each item for heat is its kWh at the month's price, to the nearest won, with a half going away
  from zero. So is each rate, and what a made-up winter "really hides". Two unheated homes next door
  are one item, and are rounded once. What neighbors saved or cost adds up the rates as they're
  shown.
- There's one exception. If a home is expected to use next to nothing, rounding could put its
  expected bill below the standing charge, or below what it would be with fewer unheated neighbors.
  Just then, its item for a sheltered home's heat is raised by the few won that it lacks.
- "Rounded down to ₩10" takes off ₩0 to ₩9 a month. Rounded items can add up to just under the bill,
  or to ₩10 or more above it. Only then is there an item for "Fractions of a won", with the fewest
  won that mend that.

### Similar homes and the charts

- A home is compared with the others that were heated, and exposed on the same sides, in every month
  of the period. Left and right count as the same side, and the way that a home faces doesn't
  matter. A home that wasn't itself heated throughout isn't compared.
- A bill with an unheated month or a failed meter in it isn't in the median bill of its floor or
  wing. Under "All winter", it still has its dot in the charts.
- Under "All winter", a home that was never heated is drawn as a failed meter if its meter failed in
  even one month, with an "Ever unheated" corner if it was ever that. Its label and the table of
  homes give its months of each.
- The temperature chart moves months aside where they'd overlap, so read each one's own label.
- The page has its phone layout at widths up to 760 px.

### Runs

- Runs are listed while the excess is brushed, with the costliest first. A brush across every bar
  counts as none.
- A run begins and ends on brushed homes that used more than expected, and needs three of those.
- It passes over one or two homes in a row that weren't heated in any month of the period, as often
  as it needs to. Three in a row end it, and so does any other home.
- A home that's passed over is inside the run's outline, and is named in its entry as unheated, a
  failed meter or both. It isn't lit, and has no part in the run's cost, its percentage or any of
  its monthly figures.

### Files

- A file is UTF-8 text, separated by commas, semicolons or tabs. Its first row names the columns
  `home`, `month`, `kwh` and `vacant`, and any of the four figures. Other columns are ignored, and
  may share a name. A file that names one of the eight twice, in any case of letters, is refused by
  that name.
- A `kwh` is blank, or a whole number from 0 to 99999, and `vacant` is yes, no or blank.
- A figure may be on any of its month's rows, and a month with none has the usual one. A figure that
  isn't allowed, or differs from an earlier one for its month, refuses the file by its row, even in
  a month that isn't on record.
- A file is refused if it has no month on record, or has one with no heated home.
- Opening a file replaces every reading and figure. If it lacks the chosen month, its latest month
  is chosen.
- "Save CSV" writes just the months on record, with their figures on every row.

## What's proved, and what's only tested

### Proved

`stet prove` checks these for any readings, weather and tariffs. They're about the code in
site/src/rules, and say nothing about a call that panics.

- **Months.** A month that isn't on record is in no period, has no bill, failed meter or unheated
  home, and can't move an estimate, an excess or a run. No month changes what's billed in another,
  though it can change the rates, and so the other's expected bills, excesses and runs.
- **Figures.** A tariff never changes an estimate in kWh, who's unheated, an excess or which runs
  are found. An accepted change on the page touches just that figure, and leaves its month a heated
  home.
- **Homes.** Who's heated, who's unheated and whose meter failed follow their rules, and so does the
  scaling of the frost limit. A vacant home is heated above 0.5 kWh for each degree day, and
  unheated if a working meter shows up to 0.45. A home is only given an unheated window if it was
  unheated in every month of the period.
- **Failed meters.** Such a home has no frost guard's item, no excess and no blame for its
  neighbors' bills that month, and has no part in the average, the estimates or the evidence for a
  run.
- **Neighbors.** They're exactly the homes that share a surface, in the tower measured in meters.
  Each is counted as unheated, once, just if it was so in some month of the period. An exposure's
  item counts just the months in which the home had it and wasn't itself unheated, each at its own
  price.
- **Rates.** A known rate has at least three homes behind it, and their count is right. An unknown
  one adds nothing, and is named just if the home had that exposure in a heated month of the period.
  While the rates stay the same, an unheated neighbor never lowers a month's expected bill.
- **Bills.** Bills, the average and excesses follow their rules. The items add up to the bill, and
  the gap between two bills is right item by item. A month's expected bill is never below its
  standing charge, and a sheltered home's heat is never negative.
- **Rounding.** A month's rates and items for heat are to the nearest won, and the one exception
  adds no more than it has to. Rounding down takes off under ₩10, and fractions of a won are at most
  ₩5. At a whole price, the items for heat are exact, and there's none for fractions.
- **Similar homes** are just those that the rule gives. If this home was heated too, each paid what
  it did for corners, roofs, cold floors and unheated neighbors. A bill with an unheated month or a
  failed meter in it can't move a median bill.
- **Runs** are just those that the rules give, each listed once and whole, with the costliest first.
  No home is in two, and each counts and passes over the right homes. A brush lights a home with an
  excess just when that home is within it.

### Only tested

- **That the rates are close to the truth** isn't proved, and expected bills, excesses and runs all
  rest on them. Nor is it proved that a rate is known when it could be. The rates are exact for a
  test winter with no noise, and if only some of its homes have readings, each is within 10 kWh or
  "Unknown". Over fifty made-up winters, each is on average within 25 kWh of January's true figure,
  of 53 to 265 kWh.
- **Mild months,** up to three of them and however they were heated, move none of the rates of ten
  made-up Januaries by more than 15 kWh.
- **A fault up a whole line** is tried by raising each line by 25% in eight made-up winters.
  January's runs count at least four in five of its heated homes in all, and no rate rises by over
  20 kWh on average.
- **Part of the finished explanation** is only tested. The bill, the standing charge and the
  exposures' items are proved in it, for a month or the winter. The expected bill and the other
  items are proved as they're first worked out, but not as they're copied in and added up. Every
  item, and what neighbors saved or cost, is compared with a plain model in random winters.
- **Some inputs and sums** are only tested: the usual weather, tariff and frost limits, which walls
  are corners, which way each home faces, every median, and a run's cost and monthly figures.
- **Reading and writing** files and typed figures is only tested, as is that a saved file opens to
  the same bills and explanations.
- **All that the page draws and words** is only tested, as is that it asks the rules about the
  chosen home and period. The tests follow "A first visit", read back winters that can be worked out
  by hand, and add up every home's explanation as it's shown. In Chromium, they check that the
  tower's panel has one layout, and that each month's figures show whole, from 320 px up.

## Limits

### In the readings

- **A reading above zero is trusted.** A meter that stops partway through a month looks like a home
  that used little. It's billed as read, and a vacant home can then pass for unheated, which is an
  exception to SPEC.md's rule on failed meters. **If a meter is known to have stopped partway
  through a month, blank its reading for that month.**
- **A home that used nothing pays for the average,** even if it's lived in and simply wasn't heated,
  as may happen in October. So does a vacant home with no reading, and if that one really was
  unheated, its neighbors' extra use shows as unexplained.
- **One row puts a whole month on record.** Every home without a reading is then billed for it as a
  failed meter, as are the missing homes of a file that was cut off between rows.
- **A column named `celsius`, `days`, `standing` or `price` is taken for that figure.** An older
  file that used one of those names for something else needs it renamed.
- **Figures can be dropped unasked.** A column with a name such as `price (won)` is ignored, so the
  usual price is billed, and "Make up another" discards typed figures that weren't saved.

### In the rates

The made-up readings follow the same kind of model that's fitted to them, so a real tower would be
explained less well. The page gives no warning when a mild month or a faulty line has bent a rate.

- **What an exposure adds goes by degree days.** In a month that's heated much less than its weather
  suggests, sheltered homes seem to use too much, and can be listed as runs. If the heating came on
  late, give that month its true days of heating.
- **A mild month only gives way to a colder one.** If every month on record is mild, the rates are
  as rough as those months are. So is the rate of an exposure that homes had only in mild months.
- **A whole line's fault only shows against its peers.** If both end lines are faulty alike, or one
  is and much of the other, that's still put down to "Corner wall", and so with most of a wing and
  the way it faces. Some of a fault under about 20% can be too. A line that uses too little isn't
  set apart, and lowers the rate that it shares.
- **Three homes aren't always enough for a true rate.** If the faulty ones among them have a third
  or so of the readings, some of their fault is put down to the exposure, and from half, all of it
  can be. An empty home may then be told that it cost its neighbors what their faults did. One home
  in January can also outweigh several in October.
- **A new vacancy can lower a neighbor's expected bill,** since the rates are fitted again.
- **Without a south wing, "Unexplained" holds only part of what a wing adds.** Facing west and
  facing east are then unknown, and most of their cost is in the heat for a sheltered home, though
  an explanation says that it's unexplained.

### On the page

- **The tower is fixed, and nothing is kept after a reload.**
- **It has only been tried in Chromium,** and Stet's pages are experimental.
- **The first click after typing a figure can be lost,** if Enter wasn't pressed and the table of
  homes moves as the figure takes effect.
- **An axis with one tick can round its label,** as in ₩6k for ₩5,500.
- **"Find a home" only searches the lit homes.** The table doesn't say that a brush is on, and
  "Clear filters" leaves it on.
- **On an upright tablet, the table of homes has to be scrolled sideways** to reach "Billed".
- **The page isn't made for printing.** A long list of runs is cut off, and some of the charts'
  labels are missing or too pale to read.

## The code

site/src/rules has the rules, with no vars or views. Start at survey.stet, which reports on a home
from the readings, from estimate.stet's rates and from billing.stet's explanation. Its model.tests
is a plain version of the rules, which has to stay apart from them. site/src/dashboard.stet has the
state, and site/src/views draws it. The gate is `stet prove --thorough` and
`stet test --thorough --scripts`.

The page uses Stet's look, data_table, range_slider, tooltips, toasts, uploads and icons. The
explanation and the rates are bar charts in a fixed order, so they aren't data tables. The month and
color buttons aren't widgets/tabs, since they change every panel and don't switch one. There's no
combobox, since the table's search finds a home. "Weather and tariff" is a data table with a field
in each cell. It isn't data_table's grid, which hides each field until its cell is opened, and whose
pasted blocks of cells would have to be refused a figure at a time.
