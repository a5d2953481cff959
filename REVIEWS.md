# Reviews

## 2027-01-09, at 8a77939

Two small bugs, and no wrong bill. The first question for the owner matters more than either bug.

I tried the built page in Chromium, with a mouse, a keyboard and as a phone from 320 to 412 px:

- 24 random files with decimal prices, extreme figures, vacancies and failed meters. All 15,504
  explanations added up, matched bills and counts of unheated neighbors that I worked out apart, and
  summed to "All winter". Each file was saved, replaced and opened again to the same answers.
- The ticket's cases 1 to 5, odd spellings of a price and a temperature, saving with a figure half
  typed, the brushes, the sliders' ends, Escape, Compare, and the table's search, sort and pages.
- Files that were cut short, doubled or opened twice, or had other separators, encodings or columns.

### Bugs

1. **On a narrow phone, a price's decimals are hidden.** On a touch screen 360 px wide, type 112.5
   as January's price, and leave the field.
   - Right: the field shows 112.50. The ticket says that a price has two decimals "in its field",
     and its case 3 has this price.
   - Seen: "112…". Likewise 999.99 is "999…", and a standing charge of 100000 is "1000…". The
     figures in force are right, and 112.50 fits at 375 px.
2. **A file is refused if two of its other columns have one name.** Open this:

       home,month,kwh,vacant,note,note
       101,January,1000,no,a,b

   - Right: it opens, as it does with `note,memo`. README.md says that other columns are ignored.
   - Seen: "Line 1 isn't a proper CSV row.", which is untrue, and doesn't say what to change.
     `note,Note` is refused too.

### For the owner to decide

These follow from limits or rules that README.md states, but each could hurt someone.

1. **Should a mild October be able to spoil January's explanations?** The limit on degree days warns
   only of the mild month itself, and the page gives no warning. It's worst with two months on file.
   - In January, the 43 corner homes read 1,200 and the rest 1,000. Alone, that gives "Corner wall"
     +₩19,400 and no run. Add an October in which each home reads 20 + (its floor mod 5). January's
     "Corner wall" is now **+₩291**, and four false runs are listed, with all of line 01 at ₩325,144
     extra. Giving October 4 days of heating, as the limit advises, clears the runs, but the rate is
     ₩14,453. If October reads 20 everywhere, the rate was ₩8,827 at every count of days I tried.
   - It goes the other way too. Keep October and January of the opening winter, and set October to
     16.7°. January's "Corner wall" goes from ₩19,982 to **₩37,345**, and line 12's real fault shrinks
     from floors 9 to 15 to floors 9 to 11. At 16.0° and 10 days, January has nine runs, not three.
2. **Should one row put a whole month on record?** In a January file where all read 1,000, add
   `1203,April,900,no`, as for someone who moved out. The other 227 homes are each billed ₩91,700
   for April, as failed meters. A file that's cut off between rows also opens, with the rest failed.
3. **Should a home that used nothing pay the average?** One that reads 0 in an October when the rest
   read 150 is billed ₩18,950, not ₩4,400. A vacant one with no January reading pays ₩101,400.
4. **A meter that stops partway through a month is trusted.** A vacant home at 200 kWh in January is
   called unheated, whatever it really used. That's an exception to SPEC.md's rule on failed meters.
5. **A new vacancy can lower a neighbor's expected bill,** since the rates are fitted again. Take the
   opening January alone, with each vacant home's reading blanked. Making 1612 vacant at 80 kWh takes
   1512's expected bill from ₩129,433 to ₩128,366. README.md rules that out only while the rates
   stay the same, but an earlier ticket said "never".
6. **Three homes can make a false rate.** In a January of 1,000s, 1003, 1006 and 1010 are vacant at
   80, and 1106 and 1110 read 1,300. Those two used "just what its exposure explains", and 1006 is
   told that it cost its neighbors ₩29,100.
7. **Without a south wing, an explanation says something untrue.** In the opening winter less lines
   05 to 08, 1311 is told that facing east is in its unexplained line. That line rose by only ₩2,716,
   where facing east had cost ₩8,439.
8. **A file's own figures can be dropped unasked.** A column headed `price (won)` is ignored, so 120
   is billed as 97. "Make up another" discards typed figures that weren't saved, with no way back.

## 2027-01-09, a second review, at 149e487

Three bugs in what the page draws and how it takes a click, and none in an amount. The first question
for the owner matters most. I didn't try the first review's findings again.

I tried the released page in Chromium, where that review hadn't looked:

- Widths from 760 to 1,920 px, a phone on its side, printing, tooltips, and brushing by touch.
- 220 sparse or extreme files, with readings from 1 to 99,999. All opened, with no panic or NaN.
- 150 files built from known rates, with vacancies, missing rows and up to five wild readings. Each
  known rate was within 5 kWh if there was no noise. Then a fault up the whole of each line.
- 100 made-up winters. In January, "Brush +12% and up" found 208 of their 300 faults exactly and 87
  with other ends, missed 5, and listed 2 false runs.
- Huge numbers, ragged rows, a million blank rows, and a file that was edited and opened again.

### Bugs

1. **On a tablet 768 px wide, the tower's panel is scrambled.** Open the page at 768 × 1024, as on
   many iPads held upright. It's the same at 761 px, and right at 760 and 769.
   - Right: the chart of floors is level with the facade, and the chart of wings is under it and can
     be read. They're two of the linked charts that SPEC.md asks for.
   - Seen: the chart of wings is 83 × 20 px, and can't be read. The chart of floors is under the
     facade, and 850 px tall. In its place is a button 250 px tall, whose words "Explain the bill of
     1311" lie across homes 1311 and 1312, and are cut off at the panel's edge.
2. **The first click after typing a price can be lost.** At 1440 × 900, scroll so that January's
   price and the first row of "Bills in January" both show. Type 120 as that price and, without
   pressing Enter, click 1112 in that row.
   - Right: the price changes, and 1112 is explained. README.md offers leaving a field as a way to
     change its figure.
   - Seen: the price changes, the table jumps 22 px, and 1311 is still the home that's explained.
3. **An axis with one tick can give it the wrong amount.** In the opening winter, pick October, and
   set its price to 6. The bills then run from ₩5,100 to ₩5,900.
   - Right: the one grid line in the charts of floors and wings is at ₩5,500, and says "₩5.5k", as
     it does at a price of 7.
   - Seen: it says "₩6k", which is more than any bill, though homes are drawn beyond it. It's rare at
     the usual price, but a January of 996s with 1106 at 1,005 labels ₩101,500 as "₩102k".

### For the owner to decide

1. **Should a fault up the whole of an end line be explained away as "Corner wall"?** That's the kind
   of fault that the page is meant to find, and it gives no warning. README.md's limit speaks of faulty
   homes with half of an exposure's readings or more, but with ordinary noise, 38% is enough. In each
   case, save the winter, raise that line's readings by 25% wherever `vacant` is no, open the file,
   and press "Brush +12% and up" in January.
   - Line 01 in the opening winter: **no run is listed on line 01.** "Corner wall" goes from ₩20,370
     to ₩34,823, where the truth hasn't changed. 1001's bill rises by ₩27,640, and it's told that it
     used 1% less than its exposure explains. Under "All winter", line 12's own run goes too.
   - Line 12 in winter no. 4, which has no other fault in a corner home: that's 109 of the 284 corner
     readings. Only floors 7 to 9 of the 16 are listed, and the rate goes from ₩18,430 to ₩27,742.
   - In a January with no noise, the same fault is found whole on each of the 12 lines.
2. **Should the page be fit to print,** for a resident or an inspector? Nothing promises that it is.
   Printed to PDF with Chromium's defaults, a list of six runs stops partway through the fourth. The
   chosen month has no label in the temperature chart, and the wings' names and medians are almost
   white on white.
3. **Should "Find a home" look beyond the brush?** After "Brush +12% and up", a search for 1311 says
   "No results", while 1311 is explained beside it. "Clear filters" leaves the brush on, and the table
   doesn't say that there is one.
