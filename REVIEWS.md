# Reviews

The bugs below have since been fixed, and the owner has answered the questions. README.md has the rules
and limits as they are today.

## 2027-01-08, at 515339e

I found two bugs, both in the mark for arithmetic on wrong cells. I found no panic, no lost work, and
no case against a proved rule.

### What I tried

All of this was on the built page in Chromium, except the last item.

- 480 dealt tables, 116 of them shaped, and 106 notes worked with the keys, some with reloads. I
  checked the marks against sums that I worked out separately.
- About 35 choices of wrong cells, and about 50 odd entries: commas, units, signs, exact halves, and
  numbers and brackets at the limit of 200 characters.
- Keys for negative, zero, tiny, huge and look-alike answers, carried through a note and reloaded.
- Two tabs, one of them frozen or away and then back, and starting over in the other. A save that was
  cut short, and saves from the builds at 03637a8 and 3135f96. Double clicks on the buttons that move
  a table, a note or a round on, at six window sizes.
- In a test, 60 searches for a shaped table for each slip in each kind of sentence, and 2,000 for a
  note. None gave up.

The examples use the ticket's table, for 2024 and 2025: Alder 176, 310; Brandt 96, 87; Corvo 240, 281;
Dunmore 190, 204; Elbe 98, 118. The totals are 800 and 1000. Both bugs also show on dealt tables.

### Bugs

SPEC.md scores the cells separately from the arithmetic, and README.md and the guide say that the right
calculation on the wrong cells keeps the mark for arithmetic. In both bugs it loses that mark, and a
meaningless sum can earn it. README.md's "Otherwise it sets the other cells against the base" may be
meant to cover them, but no owner would want a share subtracted from euros to be marked right.

**1. Working by shares with the wrong firm loses both marks.**

- Input: "On 2025 sales, buying Brandt would raise Alder's share by ___%". Lock Alder 2025 and the 2025
  total as the base, which is an accepted one. Click Corvo 2025 by mistake for Brandt, and type
  `(281/1000)/(310/1000)*100`.
- Right answer: Cells wrong and Arithmetic right, since 90.6% follows from those cells. The page does
  mark 90.6% that way if the total isn't clicked.
- What it did: both marks wrong, and "None of the short calculations that were tried gives 90.6%".
  On the same cells, `281/31*100` divides euros by a share, and gets Arithmetic right, with "906.5%
  follows from the cells you chose".
- Both marks also go with the total among the other cells, and in a comparison. For Alder against
  Brandt, with Corvo 2025 and the total as the base and Alder 2025 clicked, the faultless 10.3% is
  marked wrong, and `(310-28.1)/28.1*100`, which is 1003.2%, is marked right.

**2. In a change of share, missing one firm out of a column loses both marks.**

- Input: "Alder's market share rose or fell by ___% between 2024 and 2025". Add up the 2024 column for
  the base, which is an accepted way, but miss Elbe, so that it comes to 702. Click Alder 2025 and the
  2025 total, and type `(310/1000-176/702)/(176/702)*100`.
- Right answer: Cells wrong and Arithmetic right, since 23.6% follows from those cells. The page does
  mark the same omission that way for one year's share, a combined share and the points that a deal adds.
- What it did: both marks wrong, and no calculation found. On the same cells, `(31-702)/702*100` takes
  euros from a share, and gets Arithmetic right, with "−95.6% follows from the cells you chose".
- Both marks also go if Elbe is missed in 2025 or in both years, and for a change in points. With those
  four firms of 2024 and the 2025 total as the base, and Alder 2025 clicked, `31-176/702*100` is marked
  wrong. So is `(397/1000-272/702)*100` for the combined share, with Brandt 2025 clicked too.

### For the owner to decide

These are documented or look deliberate, but could hurt a user.

- **Following the form's hint spoils a note.** The form says "One decimal place is plenty". I typed the
  first answer rightly to one place, and did the other three by faultless sums with the keys. In 73 of
  100 dealt notes a later answer was marked wrong. In 34 of those a rounding slip was named, and in 67
  some wrong answer had no explanation. Only the guide warns of this, while the line by the keys says
  "These carry your answers in full". Should the form warn too?
- **Brackets add a decimal place.** For Alder's growth of 76.136…%, `76` and `0.76*100` are right, but
  `(76)`, `(76%)` and `(0.76)*100` are read as 76.0 and marked wrong. "That says" does show 76.0%. The
  rule about units treats "(4%)" as a single number. Should the rule about places do the same?
- **One chance match records a slip.** For Alder against Brandt, click Brandt 2025 and the total as the
  base, and Corvo 2025 by mistake. The faultless sum gives 223.0%, which happens to be 310 − 87, so it's
  put down to "Money given as a percentage", though Alder wasn't clicked. That costs two shaped tables.
- **A save that can't be read is dropped without a word.** The page opens at round 1 with no scores or
  slips. I only got there by damaging the save myself. Should it say what happened?

## 2027-01-08, second review, at c456f4c

I found two more bugs, both again in the mark for arithmetic on wrong cells. The code hasn't changed
since the review above, so its two are still open. I found no panic, no lost work, and no case against
a proved rule.

### What I tried

All of this was on the built page in Chromium.

- One drill of 4,000 tables and 333 notes, with slips made on purpose, against a model that I wrote
  separately. I checked the totals, marks, named slips, passes and over 10,000 lines of working. All
  agreed, except that rounding to one decimal was four times named as rounding to whole numbers, which
  README.md allows where both give the figure. No step that I timed took over about 0.1 s.
- The 1,995 shaped tables among those had 68 pairings of a slip and a kind of sentence. I read what each
  pairing tells the reader, and it was false every time. Of the notes, 171 needed a closer look and 59
  were close calls, as README.md says.
- About 40 more choices of cells and sums, set against README.md and the owner's closed tickets.
- Storage that's full, then freed, or blocked altogether. The page warns and carries on, and saves
  everything once there's room. Opened as a file, it says that it needs a web server.
- Enter held down on a figure and on "Start over", double taps on Check at seven touch sizes, dark mode
  at 320 pixels, and about 30 more odd entries, such as no-break spaces and other scripts' digits.

The examples use the ticket's table, as above. Both bugs also show on dealt tables, 30 times out of 30
for each input that has a †.

### Bugs

**1. Giving points for a percentage keeps the mark for arithmetic, in a takeover or a comparison.**

- Input†: "On 2025 sales, buying Brandt would raise Alder's share by ___%". Lock the 2025 total, click
  Brandt 2025, and type `87/1000*100`.
- Right answer: both marks wrong. README.md says "working out points when a percentage is asked for, on
  the wrong cells, loses both marks". That's the owner's own ruling, in the ticket at 2429533, and the
  page keeps to it for a change of share.
- What it did: Arithmetic right, with "8.7% follows from the cells you chose". Just below, it names the
  figure "Points given as a percentage".
- It's the same† for "Alder sold ___% more or less than Brandt", with the total locked, both firms
  clicked, and `310/1000*100-87/1000*100`.
- In the takeover, with Alder 2025 clicked as well, 8.7 does lose both marks. But then
  `(310+87)/1000*100` gets Arithmetic right, though it's named "The new share, not the change".
- README.md's rule about "the money over the locked base" would give the mark, and a test in
  exercise.tests expects that. So its two rules disagree here, and I've gone by the owner's.

**2. With a whole column added up, a faultless sum for the wrong firm loses both marks.**

This isn't bug 2 above, since no firm is missing from the column, and the base is an accepted one.

- Input†: "Alder's market share rose or fell by ___ percentage points". Lock all five firms of 2024 and
  the 2025 total. Click Corvo 2025 by mistake for Alder, and type `281/1000*100-240/800*100`.
- Right answer: Cells wrong and Arithmetic right, since −1.9 points is the right calculation on Corvo's
  row. The page marks it that way if the 2024 total is clicked in place of its column.
- What it did: both marks wrong, and "None of the short calculations that were tried gives −1.9 points".
  On the same cells, Corvo's 2025 share less Alder's 2024 share, 6.1, gets Arithmetic right.
- It's the same† for the combined share, with that base and only Alder 2025 clicked. 31 − 22 is named
  "One firm left out" and loses both marks, though with the two totals it keeps one. 31 − 34, which is
  one firm's share less two firms', gets Arithmetic right.
- Both marks also go for the change as a percentage, when Corvo's row is used and either year's column
  is added up.

### For the owner to decide

- **On a phone, the end of a keyed sum is out of sight.** The field doesn't scroll as keys are pressed,
  and the keypad can't take one back. At 390 pixels, the last three of the 16 presses for a percentage
  change of share can't be seen. At 320 pixels it's half of them. Should the field follow the sum?
- **Locking everything that you divide by can be the wrong base.** The form calls the base "what you'll
  divide by". For a percentage change of share, locking Alder 2024 and both totals, with a faultless
  `(310/1000-176/800)/(176/800)*100`, gets "That wasn't the base". Finding a combined share as the total
  less the three rivals also loses the mark for cells. Neither is on README.md's list, so neither could
  pass a shaped table. Should they count?
- **100% inside a sum counts as 100.** For Alder's growth, `(310/176-100%)*100` is sound as written, but
  it's read as a fall of 9823.9%. README.md says that units in a sum are ignored, and "That says" does
  show the figure, but nothing on the page says why. Should such a sum be refused?
