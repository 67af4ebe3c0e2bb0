# Reviews

## 2027-01-08, at 515339e

I found two bugs, both in the mark for arithmetic on wrong cells. I found no panic, no lost work, and
no case against a proved rule.

### What I tried

All of this was on the built page in Chromium, except the last item.

- 480 dealt tables, 116 of them shaped, and 106 notes worked with the keys, some with reloads. I
  checked the marks against sums that I worked out separately.
- About 35 choices of wrong cells, and about 50 odd entries: commas, units, signs, exact halves, and
  numbers and brackets at the limit of 200 characters.
- Keys for negative, zero, tiny, huge and look-alike answers, carried through a note and reloaded.
- Two tabs, one of them frozen or away and then back, and starting over in the other. A save that was
  cut short, and saves from the builds at 03637a8 and 3135f96. Double clicks on the buttons that move
  a table, a note or a round on, at six window sizes.
- In a test, 60 searches for a shaped table for each slip in each kind of sentence, and 2,000 for a
  note. None gave up.

The examples use the ticket's table, for 2024 and 2025: Alder 176, 310; Brandt 96, 87; Corvo 240, 281;
Dunmore 190, 204; Elbe 98, 118. The totals are 800 and 1000. Both bugs also show on dealt tables.

### Bugs

SPEC.md scores the cells separately from the arithmetic, and README.md and the guide say that the right
calculation on the wrong cells keeps the mark for arithmetic. In both bugs it loses that mark, and a
meaningless sum can earn it. README.md's "Otherwise it sets the other cells against the base" may be
meant to cover them, but no owner would want a share subtracted from euros to be marked right.

**1. Working by shares with the wrong firm loses both marks.**

- Input: "On 2025 sales, buying Brandt would raise Alder's share by ___%". Lock Alder 2025 and the 2025
  total as the base, which is an accepted one. Click Corvo 2025 by mistake for Brandt, and type
  `(281/1000)/(310/1000)*100`.
- Right answer: Cells wrong and Arithmetic right, since 90.6% follows from those cells. The page does
  mark 90.6% that way if the total isn't clicked.
- What it did: both marks wrong, and "None of the short calculations that were tried gives 90.6%".
  On the same cells, `281/31*100` divides euros by a share, and gets Arithmetic right, with "906.5%
  follows from the cells you chose".
- Both marks also go with the total among the other cells, and in a comparison. For Alder against
  Brandt, with Corvo 2025 and the total as the base and Alder 2025 clicked, the faultless 10.3% is
  marked wrong, and `(310-28.1)/28.1*100`, which is 1003.2%, is marked right.

**2. In a change of share, missing one firm out of a column loses both marks.**

- Input: "Alder's market share rose or fell by ___% between 2024 and 2025". Add up the 2024 column for
  the base, which is an accepted way, but miss Elbe, so that it comes to 702. Click Alder 2025 and the
  2025 total, and type `(310/1000-176/702)/(176/702)*100`.
- Right answer: Cells wrong and Arithmetic right, since 23.6% follows from those cells. The page does
  mark the same omission that way for one year's share, a combined share and the points that a deal adds.
- What it did: both marks wrong, and no calculation found. On the same cells, `(31-702)/702*100` takes
  euros from a share, and gets Arithmetic right, with "−95.6% follows from the cells you chose".
- Both marks also go if Elbe is missed in 2025 or in both years, and for a change in points. With those
  four firms of 2024 and the 2025 total as the base, and Alder 2025 clicked, `31-176/702*100` is marked
  wrong. So is `(397/1000-272/702)*100` for the combined share, with Brandt 2025 clicked too.

### For the owner to decide

These are documented or look deliberate, but could hurt a user.

- **Following the form's hint spoils a note.** The form says "One decimal place is plenty". I typed the
  first answer rightly to one place, and did the other three by faultless sums with the keys. In 73 of
  100 dealt notes a later answer was marked wrong. In 34 of those a rounding slip was named, and in 67
  some wrong answer had no explanation. Only the guide warns of this, while the line by the keys says
  "These carry your answers in full". Should the form warn too?
- **Brackets add a decimal place.** For Alder's growth of 76.136…%, `76` and `0.76*100` are right, but
  `(76)`, `(76%)` and `(0.76)*100` are read as 76.0 and marked wrong. "That says" does show 76.0%. The
  rule about units treats "(4%)" as a single number. Should the rule about places do the same?
- **One chance match records a slip.** For Alder against Brandt, click Brandt 2025 and the total as the
  base, and Corvo 2025 by mistake. The faultless sum gives 223.0%, which happens to be 310 − 87, so it's
  put down to "Money given as a percentage", though Alder wasn't clicked. That costs two shaped tables.
- **A save that can't be read is dropped without a word.** The page opens at round 1 with no scores or
  slips. I only got there by damaging the save myself. Should it say what happened?
