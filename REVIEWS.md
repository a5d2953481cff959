# Reviews

## 2027-01-09, at 8a77939

Two small bugs, and no wrong bill. The first question for the owner matters more than either bug.

I tried the built page in Chromium, with a mouse, a keyboard and as a phone from 320 to 412 px:

- 24 random files with decimal prices, extreme figures, vacancies and failed meters. All 15,504
  explanations added up, matched bills and counts of unheated neighbors that I worked out apart, and
  summed to "All winter". Each file was saved, replaced and opened again to the same answers.
- The ticket's cases 1 to 5, odd spellings of a price and a temperature, saving with a figure half
  typed, the brushes, the sliders' ends, Escape, Compare, and the table's search, sort and pages.
- Files that were cut short, doubled or opened twice, or had other separators, encodings or columns.

### Bugs

1. **On a narrow phone, a price's decimals are hidden.** On a touch screen 360 px wide, type 112.5
   as January's price, and leave the field.
   - Right: the field shows 112.50. The ticket says that a price has two decimals "in its field",
     and its case 3 has this price.
   - Seen: "112…". Likewise 999.99 is "999…", and a standing charge of 100000 is "1000…". The
     figures in force are right, and 112.50 fits at 375 px.
2. **A file is refused if two of its other columns have one name.** Open this:

       home,month,kwh,vacant,note,note
       101,January,1000,no,a,b

   - Right: it opens, as it does with `note,memo`. README.md says that other columns are ignored.
   - Seen: "Line 1 isn't a proper CSV row.", which is untrue, and doesn't say what to change.
     `note,Note` is refused too.

### For the owner to decide

These follow from limits or rules that README.md states, but each could hurt someone.

1. **Should a mild October be able to spoil January's explanations?** The limit on degree days warns
   only of the mild month itself, and the page gives no warning. It's worst with two months on file.
   - In January, the 43 corner homes read 1,200 and the rest 1,000. Alone, that gives "Corner wall"
     +₩19,400 and no run. Add an October in which each home reads 20 + (its floor mod 5). January's
     "Corner wall" is now **+₩291**, and four false runs are listed, with all of line 01 at ₩325,144
     extra. Giving October 4 days of heating, as the limit advises, clears the runs, but the rate is
     ₩14,453. If October reads 20 everywhere, the rate was ₩8,827 at every count of days I tried.
   - It goes the other way too. Keep October and January of the opening winter, and set October to
     16.7°. January's "Corner wall" goes from ₩19,982 to **₩37,345**, and line 12's real fault shrinks
     from floors 9 to 15 to floors 9 to 11. At 16.0° and 10 days, January has nine runs, not three.
2. **Should one row put a whole month on record?** In a January file where all read 1,000, add
   `1203,April,900,no`, as for someone who moved out. The other 227 homes are each billed ₩91,700
   for April, as failed meters. A file that's cut off between rows also opens, with the rest failed.
3. **Should a home that used nothing pay the average?** One that reads 0 in an October when the rest
   read 150 is billed ₩18,950, not ₩4,400. A vacant one with no January reading pays ₩101,400.
4. **A meter that stops partway through a month is trusted.** A vacant home at 200 kWh in January is
   called unheated, whatever it really used. That's an exception to SPEC.md's rule on failed meters.
5. **A new vacancy can lower a neighbor's expected bill,** since the rates are fitted again. Take the
   opening January alone, with each vacant home's reading blanked. Making 1612 vacant at 80 kWh takes
   1512's expected bill from ₩129,433 to ₩128,366. README.md rules that out only while the rates
   stay the same, but an earlier ticket said "never".
6. **Three homes can make a false rate.** In a January of 1,000s, 1003, 1006 and 1010 are vacant at
   80, and 1106 and 1110 read 1,300. Those two used "just what its exposure explains", and 1006 is
   told that it cost its neighbors ₩29,100.
7. **Without a south wing, an explanation says something untrue.** In the opening winter less lines
   05 to 08, 1311 is told that facing east is in its unexplained line. That line rose by only ₩2,716,
   where facing east had cost ₩8,439.
8. **A file's own figures can be dropped unasked.** A column headed `price (won)` is ignored, so 120
   is billed as 97. "Make up another" discards typed figures that weren't saved, with no way back.
