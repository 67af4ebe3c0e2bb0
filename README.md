# Percent of What

A drill for market analysts who write sentences such as "its share rose by a fifth". The page
invents a table of firms' sales, and gives you a sentence to fill in or a colleague's draft to judge.

1. Click the **base**, which is what you'll divide by, and lock it in.
2. Click the other cells that you use.
3. Type your figure, or the whole sum, as in `(150 - 100) / 100 * 100`.

If the figure is wrong, the page searches short wrong calculations for one that gives it, and shows
that beside the right working. It knows 20 slips by name. After one of those, later tables are shaped
so that the same slip leads somewhere plainly false, such as sales that "fell by 140%". Full marks
on two such tables clear it. A round has ten tables and ends in a report. Between tables you can
check a colleague's [merger note](#merger-notes). Your progress stays in your browser.

It's written in Stet, whose pages are experimental. It has only been tried in Chromium.

    stet run --watch    # serves it, with Node 22.15 or later
    stet test           # runs the tests, some of them in Chromium
    stet prove          # proves the claims
    stet release        # writes the site to site/dist

## The rules that it keeps

Each rule says which part of it is proved and which is only tested. A **slip** is a wrong method that
the page knows by name, and a **shaped table** is one that's made to expose a slip of yours. Any other
table is **ordinary**.

These gaps apply to all the rules:
- The proofs start from your figure as the page read it. Reading a typed number or sum is only tested.
- That each slip's calculation fits its name is only tested.
- Nothing that's drawn or stored is proved, nor that the sentence on show is the one that's marked. Page
  tests read back the table, the sentences, the working, the bars and the scores.
- "Start over" is outside the rules, since it replaces the whole drill. It's proved that the page asks
  you first.
- The proofs don't rule out a panic or a search that never ends, and they rely on the claims of Stet's
  big integers.

**A market's total is the sum of its firms' sales.**
- Proved: the total of either year is the sum of that year's five cells.
- Only tested: that the table draws those numbers.

**Rounding happens only at the end.**
- Proved: the answer to each of the ten kinds of question is an exact fraction, and the right
  working comes to exactly that. A figure is right just when the answer rounds to it, and an exact half
  may go either way. No true share reaches 100%, and nor does any true fall.
- Only tested: writing a working out in lines, and that a note's keys add no rounding error when each
  answer was given as a sum.

**A number that's typed with the wrong unit is never marked.**
- Only tested, with every spelling of both units, and with each sentence's own wording.

**Cells are scored separately from arithmetic.**
- Proved: the mark for cells is given just when you clicked one of the accepted ways, whatever your
  figure. So it's never given for a percentage change that's based on the later year, or for one year's
  sentence with a cell of the other year. Nor is it given if a share's market leaves out a firm, or is
  clicked both as a total and firm by firm.
- Proved: the right figure earns the mark for arithmetic, whatever was clicked. A wrong figure never
  gets full marks. It earns the mark for arithmetic just when the cells were wrong and it matches the
  one calculation that the page makes from those cells, unless the page finds that they give points for
  a percentage. It never earns it in a takeover or a comparison whose base is just one year's total, or
  just one year's five firms.
- Proved: that calculation never divides euros by a share or a share by euros, or takes one from the
  other.
- Only tested: that the page finds a calculation wherever [the rules below](#arithmetic-on-the-wrong-cells)
  give one, and that it's the one that they give. A change of share is tested against a plain model.
- Proved: a draft's verdict is marked by whether the draft is right to the nearest whole number. Each
  score counts its own kind of mark.
- Only tested: that [the table below](#the-cells-that-earn-the-mark) lists the accepted ways correctly,
  which of them wrong cells are corrected to, and when a wrong base is called "only part of the base".

**A wrong method is named only if it reproduces the typed figure.**
- Proved: any wrong working that's found comes to your figure, once it's rounded. If slips are named,
  it's their working, and they can happen in this kind of question. Nothing is found for a right figure.
- Proved: a wrong figure that a single slip gives always gets some explanation, though it may have no
  name. The exception is a whole number that's only near a hundredth of the answer.
- Proved: a wrong whole number that's exactly a hundredth of the answer, such as 2 for 200%, is named
  "Not multiplied by 100" whatever was clicked, unless a shaped table's own slip gives it too. No other
  whole number is given that name, except on that slip's own shaped tables.
- Only tested: which of several explanations is chosen, that clicked cells which amount to a slip get
  its name, and finding pairs of slips and calculations with no name.

**Later tables expose the same error.**
- Proved: every slip of yours that's named is recorded, and its count of passes goes back to zero. Only
  an answer or a note's conclusion changes those records, so the end of a round forgets none.
- Proved: it takes two passes to clear a slip. A pass is full marks on a table that was shaped for that
  slip: the right cells, the right figure, and the right verdict if there's a draft. A right figure never
  costs you a pass that you already have.
- Proved: on a shaped table, a wrong figure that its slip gives is put down to that slip, whatever
  was clicked and however it was rounded, provided that this kind of question allows the slip.
- Proved: while a slip is uncleared, an ordinary table is followed by a shaped one, unless the random
  search for it gives up. On a shaped table, the slip's value and the answer are on opposite sides of
  a line, such as 0% or 100%, and each is more than 5 from it. The page works out correctly which is
  on which side.
- Only tested: that the search does find a table for every slip, with a question that allows it, the
  order in which several slips come up, that the second shaped table is a false draft, that what
  the slip is said to tell the reader is false, and that the page says why a right figure didn't count.

**The base comes before the calculation.**
- Proved: no figure is taken before the base is locked, or once the table is marked. Until it's
  marked, no step of the drill swaps the table, or unlocks or changes a locked base. Any base that
  isn't empty can be locked, and a figure is then taken once enough cells are clicked.
- Only tested: that two cells are enough, that the page has nowhere to type until the base is locked,
  and that a reload or a second tab doesn't unlock it.

**An ordinary table is fair.**
- Proved: on each one that's dealt, every slip that can happen in its question lands more than 1 from
  the answer, except rounding early. If it has a draft, that's within 0.4 of the answer or at least 3 out.
- Only tested: that such a table is found, and that it tells the slips from one another.

**A note's right conclusion comes from the exact shares.**
- Proved: a deal needs a closer look just when the two firms' later sales are at least 40% of that
  year's total and the target's are at least 5%, compared as whole numbers of sales. In a market of the
  same size, selling more never gets a deal out of one. The count of right conclusions goes by that
  rule, takes each note once, and is changed by nothing else.
- Proved: on a note that's dealt, figures that are right to one decimal place or more give the right
  conclusion.
- Only tested: how many notes need a closer look or are close calls, and the figures and the mark that
  the page shows for a conclusion.

**Nothing in a note is marked until its conclusion is given.**
- Proved: until then the note gives the page no marked answers, and no score, slip or count changes. No
  step of the drill leaves the note, swaps it, or changes an earlier answer. The conclusion is taken
  just once, after all four sentences.
- Only tested: that the page shows no mark, and reads the same after right answers as after wrong ones.

**Every sentence of a note keeps the rules of a single table.**
- Proved: each is marked against its own draft, as a table that wasn't shaped, so all that's proved
  above about marks and named slips holds for it. No figure is taken before its own base is locked, and
  that base can't be changed. Nothing that's done in a note touches the round's table or scores.
- Proved: your slips are recorded at the conclusion, each under the last kind of sentence that it was
  made in. No other slip's record changes, and none comes any nearer to being cleared.
- Proved: in a note that's dealt, the target is the smaller firm in the later year, each draft is fair
  in the sense above, and at most two are false. A named slip gives each false one, and the slip that's
  shown for it does give it.
- Only tested: that a note is found, that it has the right four sentences, that false drafts turn up in
  every position, that your clicks reach the note, how many times a slip is counted, and the order in
  which a note's slips are tried.

**A note's key stands for your own answer, and changes no earlier answer or mark for cells.**
- Proved: a note keeps each answer's figure, and the unrounded value that comes with it. A sentence is
  offered all of its own note's earlier answers, in order, and a round's table is offered none. Each key
  has its answer's figure and value, right or wrong.
- Proved, as above: no step changes an earlier answer, and the mark for cells depends only on the cells.
- Only tested: that the unrounded value is what your sum came to, that a key in a sum is read as that
  value, that each key is drawn under the right name, that a press only adds to the sum, and that the
  form advises a sum wherever the answer will be carried.

A saved drill is checked at run time, as it's read, for such things as five firms, sales in range and
no slip listed twice. One that fails gives way to a new drill. Nothing checks that a drill which was
edited by hand could have been played.

## The cells that earn the mark

These are all the accepted ways. No other earns the mark, even a sound one such as the total less the
rivals. The sentence is about Alder, and Brandt is its partner, rival or target. The years are 2024 and
2025, and a sentence about one year is shown for 2025.

| The sentence gives | Base | Other cells |
|-|-|-|
| Alder's share | 2025 total | Alder 2025 |
| | all five firms of 2025 | none |
| Their combined share | 2025 total | Alder 2025, Brandt 2025 |
| | all five firms of 2025 | none |
| The change in Alder's sales | Alder 2024 | Alder 2025 |
| The change in their combined sales | Alder 2024, Brandt 2024 | Alder 2025, Brandt 2025 |
| The change in Alder's share, in points | 2024 total, 2025 total | Alder 2024, Alder 2025 |
| | 2024 total, all five firms of 2025 | Alder 2024 |
| | all five firms of 2024, 2025 total | Alder 2025 |
| | all five firms of both years | none |
| The same change, as a percentage | Alder 2024, 2024 total | Alder 2025, 2025 total |
| | Alder 2024, 2024 total | all five firms of 2025 |
| | all five firms of 2024 | Alder 2025, 2025 total |
| | all five firms of 2024 | all five firms of 2025 |
| The change in their combined share, in points | 2024 total, 2025 total | both firms in both years |
| | 2024 total, all five firms of 2025 | Alder 2024, Brandt 2024 |
| | all five firms of 2024, 2025 total | Alder 2025, Brandt 2025 |
| | all five firms of both years | none |
| How much more or less Alder sold than Brandt | Brandt 2025 | Alder 2025 |
| | Brandt 2025, 2025 total | Alder 2025 |
| | Brandt 2025 | Alder 2025, 2025 total |
| The percentage by which buying Brandt raises Alder's share | Alder 2025 | Brandt 2025 |
| | Alder 2025, 2025 total | Brandt 2025 |
| | Alder 2025 | Brandt 2025, 2025 total |
| The points that buying Brandt adds to it | 2025 total | Brandt 2025 |
| | 2025 total | Alder 2025, Brandt 2025 |
| | all five firms of 2025 | none |

Wrong cells are corrected to the nearest way that has the same base, or else to the sentence's first.

## Arithmetic on the wrong cells

The right calculation on the wrong cells loses the mark for cells, and keeps the one for arithmetic.
The page makes one calculation from your clicks by these rules, in this order.

1. **A change of share with an added-up column.** A year's five firms, clicked in either one of the roles,
   stand for that year's market. So do four of them without that year's total, at their own sum, but three
   don't. The firms that are picked out in the other year are the ones meant in both. If both years are
   added up, the sentence's own firms are meant, whatever else is clicked. A firm that a column missed may
   be one that's meant, and its sales are then set against the other four's without a click. The change is
   always later less earlier.
2. **A change in points without a column** is the later share less the earlier. Each is that year's other
   cells over that year's cells of the base, or over the whole base if it has none of that year.
3. **A spare total cancels out,** if the base has a firm. In a takeover or a comparison, one total does so
   in either role, if both roles have a firm, whichever they are, or if the firms fit rule 5. Otherwise
   totals cancel only in the base, and only where the clicks fit rule 5. They never cancel in a share or in
   the points that a deal adds.
4. **The buyer cancels out** beside another of the other cells, in the points that a deal adds.
5. **The money that the sentence measures,** in either year, is divided by the base, if all of its cells
   were clicked and nothing else was set against the base. A change of share measures no money.
6. **Otherwise the other cells are set against the base.** Firms with one total are a share, and any other
   cells are a sum. A change or a comparison is the other cells less the base, but it's the other way round
   if the base has the subject's own sales for the sentence's year, which for a change is the later one. So
   with the wrong firm and the later year as the base, a change is earlier less later.
7. **Another kind of calculation doesn't keep the mark.** So working out points when a percentage is asked
   for, on the wrong cells, loses both marks. In a takeover or a comparison, no wrong figure keeps the mark
   when the base is a whole market, as a total or as five firms, even with a total beside those. The figure
   is still explained, and a slip is still named and recorded.

Where clicks fit none of these rules, the page doesn't guess further, so even a faultless sum can lose both
marks. Euros are never set against a share.

## Merger notes

"Check a merger note" is offered on a marked table and on the report, and leads back there. A note is
a paragraph of four drafts about one table, in which a firm buys one that's smaller in the later year.
They give that year's combined share, its change in points, the points that the deal adds, and the
percentage by which it raises the buyer's share.

- None, one or two drafts are false, in any position, each by a named slip. Each is as fair as an
  ordinary table's draft, though it needn't be a round figure.
- The sentences are worked in order, each as a draft is in a round. Earlier figures stay in view, and
  can't be changed.
- A deal needs a closer look just when the later year's combined share is 40% or more and the deal
  adds 5 points or more. The exact shares decide that, whatever was drafted or typed.
- About half of the notes need one. About one in five is a close call, where whole numbers would give
  the other conclusion. One decimal place always settles a note that's dealt, so none has a combined
  share that rounds to 40.0%, or adds what rounds to 5.0 points.
- Nothing is marked or recorded until the conclusion is given. Your slips are then recorded in order,
  as on four ordinary tables, and the colleague's aren't. A note is never shaped, and clears nothing.
- A note has its own tallies, and leaves the round's scores and table number alone. The report counts
  the right conclusions in all your notes, from every round.
- A note's slips lead to shaped tables in the usual turn, so after a note that was opened from a shaped
  table, an ordinary one still comes first.
- A reload keeps a note where it was. Only starting over leaves one unfinished.

### Carrying an earlier answer

Once a sentence's base is locked, its keypad has a key for each earlier sentence of that note, in order,
with the name and figure that "Your figures" shows. A round's tables have none.

- A key stands for your own answer, right or wrong, as one number with its sign and no unit. It picks
  no cell, and changes no earlier answer.
- It stands for that answer before the page rounded it, since rounding happens only at the end. After
  (310 + 87) ÷ 999 × 100 the key shows 39.7%, and counts as 39.739…. After a typed 39.7 it counts as
  39.7, so your own early rounding is carried too. The line by the keys says so.
- So a note's first three sentences advise you to give the sum if you'll carry the answer. That stays
  in view beside a single number, right or wrong, even one written as (39.7) or 0.397 × 100, and goes
  once the field has a sum. The fourth, like a round's table, says that one decimal place is plenty.
- In your sum it's written as its figure in square brackets, `[39.7]`. One that would look the same as
  an earlier key gets a prime, as in `[8.7′]`.
- Pressed alone, it gives the figure that it shows, to the same places.
- It counts as that figure's length toward a sum's 200 characters. A sum is also refused as too long
  if it would take over 1000 with its keys written out as exact fractions, or if its result has over 200
  digits before the point, so that it can always be saved and drawn. No ordinary sum comes near either.
- An answer that was saved before there were such keys has only its figure, so its key counts as that.

## Other rules and limits

- A figure is judged to the places that it's typed with, up to four. So 17, 16.7 and 16.67 are all
  right for 16.666…, but 17.0 and 16.6 aren't. An exact half may be rounded either way.
- A longer number is rounded to four places. If it lies exactly halfway, as 45.45455 does, it's
  rounded to three, since a second rounding could otherwise spoil a right figure.
- A typed sum is rounded to one place, or to three if it's between −1 and 1. But a fraction of two or
  more places that's only multiplied by 100 keeps its digits, so 0.1235 × 100 is judged as 12.35.
- A single number may be followed by its unit, in capitals or not. A percentage is "%", "percent" or
  "per cent". Points are "percentage points", "points", "pts", each of those in the singular, or "pp".
  The other unit is refused, with a message that says which the sentence asks for, and nothing is
  marked or recorded. That goes for "(4%)" too, and a number with both units is always refused.
- Inside a sum, even "0.04 × 100%", all these units are ignored. So 100% in a sum counts as 100.
- A number in brackets is rounded as a sum is, so (76) is judged as 76.0.
- On a phone, a long sum can run past its field.
- The change in a combined share has the slips of one firm's change in points, with the pair taken as
  one firm, and "One firm left out". So rounding early there means rounding each year's combined share.
- The points that a deal adds have five slips: "A percentage given as points", "The new share, not the
  change", "Read from the wrong year", "The other year's market total" and "Not multiplied by 100".
- A draft is right if it's right to the nearest whole number. A false one is at least 3 out.
- The search tries a shaped table's own slip, a whole number that's a hundredth of the answer, each
  other slip, the right sum on the clicked cells, pairs of slips, and other short arrangements of up
  to four clicked cells. A match can be a coincidence, so the page says "may have".
- One match records a slip. It can be chance, but it costs only some practice.
- Only named slips get shaped tables, so a calculation with no name is shown and then forgotten. While
  any slip is uncleared, every other table is shaped, and they take turns. Making a slip again restarts
  its count.
- A wrong figure doesn't pass a shaped table, even if it earns the mark for arithmetic. The right
  figure with wrong cells or a wrong verdict neither adds to the count nor restarts it, and the note
  about the table says why. A pass that's already saved stays, however it was earned.
- A save that can't be read gives way to a new drill, without a message.
- Marks aren't saved, so the answers in a saved round or note are marked by today's rules.
- A drill that was saved before the two newest sentences finishes its turn of the old eight first.
- A reload keeps the clicked cells, but not a half-typed sum or a verdict that hasn't been checked.

## The code

site/src/rules/ has the rules and their claims, with no vars or views, and drill.stet there ties them
together, with note.stet for a merger note and carried.stet for its keys. picks.stet and columns.stet
follow wrong cells through. site/src/words/ has the sentences and the advice, site/src/views/ draws the
page, and site/src/session.stet keeps the drill in the browser. saved/ records the layout of what's kept.

Among the rules, sound_cells.stet gives the accepted ways to click, and meaning.stet gives what a
calculation comes to by school arithmetic. Both are only for the claims. slip.tests has a plain model
of the slips, and columns.tests has one of a change of share. Each says again what some code does, on
purpose, so don't merge it with that code.

It uses Stet's look, extra/data_table, the dialog and tooltips widgets and the icons. It leaves
extra/data_table/grid, which selects one block of cells, since the drill picks scattered cells in two
roles. It leaves the tabs widget for a note's marks, so that all four sentences can be read down one
page. The bars are drawn by hand, since this copy of Stet has no part for charts.
