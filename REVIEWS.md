# Reviews

## 2027-01-08, at b8fc326

I read the rules, their claims and the views, and drove the built page in Chromium.

- 25 random households had partial fills, gaps, liters, Canadian dollars and shuffled rows. Their
  totals, months, questions and declines all agreed with a separate model, and each backup restored
  exactly.
- I read months by pointer, tap and keyboard, at the edges of a phone's screen, and in other
  languages and time zones. Twelve long names with a question and a decline left the form in sight.
- I tried odd names, notes and numbers, and files that were cut short, doubled or imported twice.
- I tried double clicks, Undo after Erase log, two tabs, full storage and a damaged saved log.
- With 10,000 fills, or 12 cars of 1,000, no step took over 4 seconds.

I found two small bugs, both in importing, and none in the months. Below, a fill is a full tank of
10 gallons for $30, in 2026, unless it says otherwise.

### Bugs

**1. A car that was made from a sheet isn't found again once it's renamed.**

Import this into a new log, and rename Civic to Honda.

    date,odometer,amount,unit,paid,full,car
    2026-01-01,50000,10,gallons,30,true,Civic
    2026-01-08,50300,10,gallons,30,true,Civic

Add the row `2026-01-15,50600,10,gallons,30,true,Civic`, and import the sheet again.

- Right: one car, Honda, with three fills and $90.00. README.md says that a file's car goes to the
  car "that an earlier import made from it, even if that's been renamed".
- Seen: the page asks about two receipts that look alike. After Skip there are two cars, Honda with
  $60.00 and a new Civic with $30.00 and "Not yet". The last 300 miles are measured in neither.

**2. A sheet with semicolons can't give an amount as the pump prints it, and the refusal is written
for a programmer.**

    date;odometer;amount;unit;paid;full
    2026-01-01;50000;37.854;liters;60.00;true

- Right: one fill of 10.00 gallons, as the page takes semicolons and amounts to three places, and no
  amount can be 37,854. Failing that, a refusal that a driver can act on.
- Seen: "Nothing was imported. Check the file: amount: has a point that may mark thousands, so set
  RecordOptions.decimal_mark, on line 2." With `37,854` and `60,00` it's refused too: "must be a
  number with at most 3 decimal places".

### For the owner to decide

I saw each of these. They follow a written rule or look deliberate, but could hurt a driver.

1. **One wrong date, though it's corrected, loses a known gap.** Have 50,000 (Jan 1), 50,300 (Jan
   8), 50,600 (Jan 15), 50,900 (Jan 22) and 51,280 (Feb 5, "I missed a fill"). Delete the last two.
   Retype 50,900 with the date that the form offers, which is today, and correct that to Jan 22.
   Retype 51,280, unmarked. It gets 38.0 mpg with no question, and overall goes from 30.0 to 32.7.
   The rule that a later date ends a waiting gap clashes here with "no known gap gets an mpg".
   Should correcting that date or reading bring the gap back?
2. **A sheet's receipt can count twice, with no question.** Import a sheet without ids, of 50,000,
   50,300 and 50,600. Correct the last to 50,610 and $31, and import it again. Spending is $121.00
   for $91.00, and economy 20.3 mpg. README.md names that limit. It also happens if the receipt is
   moved to another car and only its date is corrected, which README.md doesn't name.
3. **A different receipt is dropped as one that "you already have".** With 50,600 on Jan 15, import
   50,600 on Jan 16, 4 gallons for $12. It's skipped, and the $12 is never counted. Should the page
   say when a skipped row differs?
4. **One top-up takes the mpg from two months.** If January ends with a partial fill of 1 gallon,
   January and February both say "No mpg", and not why. The ticket would divide miles by gallons,
   and SPEC.md wouldn't. A driver who often tops up will seldom see a month's mpg.
5. **A gap before the first fill moves if that's retyped.** Have 50,000 ("I missed a fill") and
   50,300. Delete and retype 50,000, unmarked, and add an older 49,620. The stretch with the missing
   fill gets 38.0 mpg, and the sound one is left out.
6. **A rename can split a car between two devices.** On a laptop, add a car named Civic, and import
   the phone's backup. On the phone, rename Civic to Honda, and add a fill. The next import gives
   the laptop a new car, Honda, with only that fill, and asks nothing.
7. **Only the heading "Car" is refused.** In an older export with an added column "Vehicle" or "car
   name", two cars' rows go into one without a word, if their readings and dates fit.
8. **Correcting only the currency changes the unit.** Edit a fill of 10 gallons, and pick Canadian
   dollars. It becomes 10 liters, and 32.0 mpg becomes 121.1, which is then questioned.
9. **Opening the sample ends Undo.** After Erase log, the page offers "Explore a sample log". Once
   you've looked and come back, the erased log can't be brought back.
