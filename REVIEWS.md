# Reviews

## 2027-01-08, at b8fc326

I read the rules, their claims and the views, and drove the built page in Chromium.

- 25 random households had partial fills, gaps, liters, Canadian dollars and shuffled rows. Their
  totals, months, questions and declines all agreed with a separate model, and each backup restored
  exactly.
- I read months by pointer, tap and keyboard, at the edges of a phone's screen, and in other
  languages and time zones. Twelve long names with a question and a decline left the form in sight.
- I tried odd names, notes and numbers, and files that were cut short, doubled or imported twice.
- I tried double clicks, Undo after Erase log, two tabs, full storage and a damaged saved log.
- With 10,000 fills, or 12 cars of 1,000, no step took over 4 seconds.

I found two small bugs, both in importing, and none in the months. Below, a fill is a full tank of
10 gallons for $30, in 2026, unless it says otherwise.

### Bugs

**1. A car that was made from a sheet isn't found again once it's renamed.**

Import this into a new log, and rename Civic to Honda.

    date,odometer,amount,unit,paid,full,car
    2026-01-01,50000,10,gallons,30,true,Civic
    2026-01-08,50300,10,gallons,30,true,Civic

Add the row `2026-01-15,50600,10,gallons,30,true,Civic`, and import the sheet again.

- Right: one car, Honda, with three fills and $90.00. README.md says that a file's car goes to the
  car "that an earlier import made from it, even if that's been renamed".
- Seen: the page asks about two receipts that look alike. After Skip there are two cars, Honda with
  $60.00 and a new Civic with $30.00 and "Not yet". The last 300 miles are measured in neither.

**2. A sheet with semicolons can't give an amount as the pump prints it, and the refusal is written
for a programmer.**

    date;odometer;amount;unit;paid;full
    2026-01-01;50000;37.854;liters;60.00;true

- Right: one fill of 10.00 gallons, as the page takes semicolons and amounts to three places, and no
  amount can be 37,854. Failing that, a refusal that a driver can act on.
- Seen: "Nothing was imported. Check the file: amount: has a point that may mark thousands, so set
  RecordOptions.decimal_mark, on line 2." With `37,854` and `60,00` it's refused too: "must be a
  number with at most 3 decimal places".

### For the owner to decide

I saw each of these. They follow a written rule or look deliberate, but could hurt a driver.

1. **One wrong date, though it's corrected, loses a known gap.** Have 50,000 (Jan 1), 50,300 (Jan
   8), 50,600 (Jan 15), 50,900 (Jan 22) and 51,280 (Feb 5, "I missed a fill"). Delete the last two.
   Retype 50,900 with the date that the form offers, which is today, and correct that to Jan 22.
   Retype 51,280, unmarked. It gets 38.0 mpg with no question, and overall goes from 30.0 to 32.7.
   The rule that a later date ends a waiting gap clashes here with "no known gap gets an mpg".
   Should correcting that date or reading bring the gap back?
2. **A sheet's receipt can count twice, with no question.** Import a sheet without ids, of 50,000,
   50,300 and 50,600. Correct the last to 50,610 and $31, and import it again. Spending is $121.00
   for $91.00, and economy 20.3 mpg. README.md names that limit. It also happens if the receipt is
   moved to another car and only its date is corrected, which README.md doesn't name.
3. **A different receipt is dropped as one that "you already have".** With 50,600 on Jan 15, import
   50,600 on Jan 16, 4 gallons for $12. It's skipped, and the $12 is never counted. Should the page
   say when a skipped row differs?
4. **One top-up takes the mpg from two months.** If January ends with a partial fill of 1 gallon,
   January and February both say "No mpg", and not why. The ticket would divide miles by gallons,
   and SPEC.md wouldn't. A driver who often tops up will seldom see a month's mpg.
5. **A gap before the first fill moves if that's retyped.** Have 50,000 ("I missed a fill") and
   50,300. Delete and retype 50,000, unmarked, and add an older 49,620. The stretch with the missing
   fill gets 38.0 mpg, and the sound one is left out.
6. **A rename can split a car between two devices.** On a laptop, add a car named Civic, and import
   the phone's backup. On the phone, rename Civic to Honda, and add a fill. The next import gives
   the laptop a new car, Honda, with only that fill, and asks nothing.
7. **Only the heading "Car" is refused.** In an older export with an added column "Vehicle" or "car
   name", two cars' rows go into one without a word, if their readings and dates fit.
8. **Correcting only the currency changes the unit.** Edit a fill of 10 gallons, and pick Canadian
   dollars. It becomes 10 liters, and 32.0 mpg becomes 121.1, which is then questioned.
9. **Opening the sample ends Undo.** After Erase log, the page offers "Explore a sample log". Once
   you've looked and come back, the erased log can't be brought back.

## 2027-01-08, at a71a61d, where the first review didn't look

I read the code, and drove the built page in Chromium with real keys, clicks and taps.

- The forms: separators, half-typed and refused numbers, a date typed key by key, the order of
  price, total and amount, a change of day, and editing in seven languages.
- The receipts' search, sorting and pages, clicks on each point of the mpg chart, the charts' dates
  at 320 pixels, the Edit dialog on a phone's side, and a held Enter or double tap on a question.
- Some 40 sheets as a spreadsheet or a hand would write them. Control characters in notes, and names
  that look like formulas or like each other, came back from an export unchanged.
- A killed browser, a frozen tab, the Back button, blocked storage, and two tabs while storage fills
  and is freed. None of those lost a fill that was called saved.
- Declines with known answers, and 3,000 receipts that all look like the log's, which took a second.

I found two small bugs, both in what the page says about saving, and no wrong sum. Below, a fill is
a full tank of 10 gallons for $30, in 2026, unless it says otherwise.

### Bugs

**1. A correction that can't be saved is announced as "Fill updated."**

Have 50,000 (Jan 1), 50,300 (Jan 8), 50,600 (Jan 15) and 50,900 (Jan 22), and fill up the site's
storage. Edit 50,300 under Receipts, make its total $41, add the note "Corrected from the card
statement", and save.

- Right: a warning where the driver is looking, as the pump gives with "This browser couldn't save
  that fill." README.md says "If a change can't be saved, the page says so".
- Seen: "Fill updated.", and spending of $131.00. The only warning is at the top of the page, which
  is 2,760 pixels out of sight on a phone of 390 by 800, and over 1,000 in a window of 1300 by 900.
  Opened anew, the log has $120.00. It takes full storage, so it will be rare.

**2. After a crash, the page wrongly says that your car "has been removed in another tab".**

In a new browser profile, with one tab, import this. Kill the browser within three seconds, and open
the page again.

    date,odometer,amount,unit,paid,full,car
    2026-01-01,50000,10,gallons,30,true,Civic

- Right: Civic is chosen, with its $30.00, since the log is recovered and has only that car.
  README.md keeps this message for when "another tab removes your car".
- Seen: "Your car has been removed in another tab", "No car" and no figures, and Save fill is
  refused. A reload doesn't help, but pressing Civic's tab does, and nothing is lost. A kill just
  after Erase log does the same. A kill ten seconds later, or a normal close, doesn't.

### For the owner to decide

I saw each of these. They follow a written rule or look deliberate, but could hurt a driver.

1. **One found receipt closes two known gaps.** Have 50,000 (Jan 1), 50,300 (Jan 8) and 50,600 (Jan
   15). Add a partial 50,900 (Jan 22) and a full 51,200 (Jan 29), each 6 gallons and each with "I
   missed a fill". Press "I found the receipt", and add a partial 50,750 (Jan 18) of 4 gallons. The
   stretch gets 37.5 mpg with no question, though the log said that a second fill is missing after
   50,900. Should "Another fill is still missing" start ticked when there are two marks?
2. **A second forgotten fill withdraws the question about the first.** 50,000 and 50,750 make 75.0
   mpg, "which few cars can do". Add 51,350, and that question disappears, leaving an overall
   67.5 mpg with nothing in doubt. One more fill at 30 mpg brings back only the first question. Two
   stretches of 150 mpg aren't questioned either. Should the limit of 70 hold in a young log?
3. **Two devices' cars become one if both still have the name "My car".** Export the four fills of
   bug 1. Import them on a device whose own "My car" has 80,000 (Jun 1) and 80,300 (Jun 10), each 20
   gallons. Their ids differ, but they're joined without asking. Overall economy is 432.9 mpg, and
   the page asks whether 950 gallons are missing.
4. **A partial fill that's saved as full is taken for a forgotten one.** After five fills 300 miles
   apart, add 4 gallons, left as "Filled it up", and then 16, each after 300 miles. The page asks
   only whether a fill was forgotten. "Yes, it's lost" drops the good half and keeps the poor one,
   so a right 30.0 mpg becomes 26.8. Should it offer "That tank wasn't full"?
5. **A rate that's upside down is taken without a word.** 900 pesos at 17.2, as the rate is usually
   quoted, is saved as $15,480.00. The form never shows the dollars, only the cents a mile.
6. **Receipts that look alike get one answer for all.** If a sheet has a $30 receipt whose reading
   you've corrected, and a second real $20 fill that matches one of that day's, Skip loses the $20
   and Import anyway counts the $30 twice.
7. **An import never closes a gap, and doesn't ask.** Two devices have 50,000 and 50,600 ("I missed
   a fill"). On one, add the found 50,300, and import that on the other. It gets the receipt, but
   both stretches are left out. Likewise, restoring a deleted fill that followed a gap leaves the
   sound stretch after it out too.
8. **No decline is reported for a car that goes 45 days or more between fills,** even one of 20% for
   six months, since 90 days never hold three of its stretches.
9. **Search finds only some of what the receipts show.** "30.00" finds a receipt, and "$30.00" finds
   none. Nor do "partial", "Too good" or "Left out", so in a long log the gaps are hard to find.
