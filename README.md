# Percent of What

Percent of What is a drill for new analysts at a competition regulator. They write sentences such as "its
share rose by a fifth", and often confuse percentages, points and combined shares. The page invents a table
of firms' sales, and gives you a sentence to fill in or a colleague's draft to judge. You have to choose
what you'll divide by before you calculate. If your figure is wrong, the page looks for the mistake that
gives it, and later sets tables on which that mistake leads somewhere plainly false.

## Start it, and answer a table

You need Stet, and Node 22.15 or later. Run this in the project's folder, and open http://127.0.0.1:8080.

    stet run --watch

There's no account, and your progress stays in your browser. Stet's pages are experimental, and this one
has only been tried in Chromium.

The page invents its own tables. To get the one in this example, open the page in a private window, so that
you keep any drill of your own, and paste this into the browser's console.

```js
localStorage.drill = `{"seed": 7, "deck": [], "exercise": {
  "question": {"measure": "growth", "firm": 0, "other": 1},
  "market": {"product": "roof tiles", "earlier_year": 2024, "firms": [
    {"name": "Alder", "earlier": 176, "later": 310}, {"name": "Brandt", "earlier": 96, "later": 87},
    {"name": "Corvo", "earlier": 240, "later": 281}, {"name": "Dunmore", "earlier": 190, "later": 204},
    {"name": "Elbe", "earlier": 98, "later": 118}]}}}`; location.reload()
```

The page shows this sentence, and these sales in millions of euros.

> Alder’s sales rose or fell by ___% between 2024 and 2025.

| Firm | 2024 | 2025 |
|-|-:|-:|
| Alder | 176 | 310 |
| Brandt | 96 | 87 |
| Corvo | 240 | 281 |
| Dunmore | 190 | 204 |
| Elbe | 98 | 118 |
| Market total | 800 | 1000 |

1. Click the **base**, which is what you'll divide by. Here that's Alder's 176. Press "Lock in the base".
2. Click the other cells that you use. Here that's Alder's 310.
3. Type your figure, `76.1`, or the whole sum, `(310 - 176) / 176 * 100`, and press "Check".

The page says "Ready to publish", and gives you one mark for cells and another for arithmetic.

Now paste the table in again, click the same cells, and type `43.2`, as if you had divided by 310. You keep
the mark for cells and lose the one for arithmetic, and the page says:

> **Arithmetic.** You gave 43.2%, and the answer is 76.1%.
>
> **Measured from the wrong end.** Divide by what you start from, or by what follows “than”.
>
> (310 − 176) ÷ 310 × 100 = 43.225…

The right working is below that. Press "Next", and you get a table on which the same mistake would say that
sales fell by more than 100%. A round has ten tables and ends in a report. Between tables you can check a
colleague's [merger note](#merger-notes).

## What is proved, and what is only tested

Stet proves these things for every table and every way to click.

- Each total is the sum of its firms' sales, and each answer is exact until it's rounded at the end.
- No figure is taken before its base is locked, and the mark for cells depends only on the cells.
- The right figure always earns the mark for arithmetic, and a wrong one never gets full marks.
- A mistake is named only if it gives your figure. It's then recorded, and is cleared only by full marks on
  two tables that were made to expose it.
- The right conclusion of a merger note comes from the exact shares, and nothing in a note is marked until
  you have given yours.

Reading what you type is only tested, so the proofs start from your figure as the page read it. It's also
only tested that each mistake's calculation fits its name, that wrong cells lead to the intended
calculation, and that the random searches find their tables. Nothing that's drawn or stored is proved, nor
that the sentence on show is the one that's marked. Page tests read back the table, the sentences, the
working, the bars and the scores.

The proofs don't rule out a panic or a search that never ends, and they rely on the claims of Stet's big
integers. They leave out "Start over", which replaces the whole drill, but it's proved that the page asks
you first.

## The rules

A rule is proved only where it says so. These words are used throughout.

- A **slip** is a wrong method that the page knows by name. There are 20.
- A **recorded slip** is one that you have made. The code calls it a *habit*.
- A **shaped table** is made to expose a recorded slip. The code calls it a *trap*. Any other table is
  **ordinary**.
- **Full marks** are the right cells, the right figure, and the right verdict if there's a draft.

### Tables and answers

- Proved: the total of either year is the sum of that year's five cells.
- Proved: the answer to each of the ten kinds of sentence is an exact fraction, and the right working comes
  to exactly that. No true share reaches 100%, and nor does any true fall. Writing a working out in lines is
  only tested.
- Proved: no figure is taken before the base is locked, or once the table is marked. Until it's marked, no
  step of the drill swaps the table, or unlocks or changes a locked base. Any base that isn't empty can be
  locked, and a figure is then taken once enough cells are clicked.
- Two cells are enough. The page has nowhere to type until the base is locked, and a reload or a second tab
  doesn't unlock it.
- Proved: a draft is right if it's right to the nearest whole number, and your verdict is marked by that.
  Each score counts its own kind of mark.
- Proved: an ordinary table that's dealt is **fair**. Every slip that can happen in its sentence lands more
  than 1 from the answer, except rounding early, and a draft is within 0.4 of the answer or at least 3 out.
  That the table also tells the slips from one another is only tested.

### Reading a figure

What you type is one of four kinds of entry.

| Entry | Example | It's judged to | The wrong unit is |
|-|-|-|-|
| A number | `16.70` | the places that were typed | refused |
| A number in brackets | `(76)`, judged as 76.0 | one place, or three between −1 and 1 | refused |
| A fraction of two or more places that's only multiplied by 100 | `0.1235 × 100`, judged as 12.35 | two places fewer than were typed | ignored |
| Any other sum | `24% − 20%` | one place, or three between −1 and 1 | ignored |

- Proved: a figure is right just when the answer rounds to it, and an exact half may go either way. So 17,
  16.7 and 16.67 are all right for 16.666…, but 17.0 and 16.6 aren't.
- A figure with more than four places is rounded to four. If it lies exactly halfway, as 45.45455 does, it's
  rounded to three, since a second rounding could otherwise spoil a right figure.
- A unit may be in capitals or not. A percentage is "%", "percent" or "per cent". Points are "percentage
  points", "points", "pts", each of those in the singular, or "pp".
- When a unit is refused, the page says which the sentence asks for, and nothing is marked or recorded. A
  number with both units is always refused. Where units are ignored, 100% counts as 100.
- An entry may have 200 characters. On a phone, a long one can run past its field.

### The cells that earn the mark

These are all the accepted ways. No other earns the mark, even a sound one such as the total less the
rivals. The sentence is about Alder, and Brandt is its partner, rival or target. The years are 2024 and
2025, and a sentence about one year is shown for 2025.

| The sentence gives | Base | Other cells |
|-|-|-|
| Alder's share | 2025 total | Alder 2025 |
| | all five firms of 2025 | none |
| Their combined share | 2025 total | Alder 2025, Brandt 2025 |
| | all five firms of 2025 | none |
| The change in Alder's sales | Alder 2024 | Alder 2025 |
| The change in their combined sales | Alder 2024, Brandt 2024 | Alder 2025, Brandt 2025 |
| The change in Alder's share, in points | 2024 total, 2025 total | Alder 2024, Alder 2025 |
| | 2024 total, all five firms of 2025 | Alder 2024 |
| | all five firms of 2024, 2025 total | Alder 2025 |
| | all five firms of both years | none |
| The same change, as a percentage | Alder 2024, 2024 total | Alder 2025, 2025 total |
| | Alder 2024, 2024 total | all five firms of 2025 |
| | all five firms of 2024 | Alder 2025, 2025 total |
| | all five firms of 2024 | all five firms of 2025 |
| The change in their combined share, in points | 2024 total, 2025 total | both firms in both years |
| | 2024 total, all five firms of 2025 | Alder 2024, Brandt 2024 |
| | all five firms of 2024, 2025 total | Alder 2025, Brandt 2025 |
| | all five firms of both years | none |
| How much more or less Alder sold than Brandt | Brandt 2025 | Alder 2025 |
| | Brandt 2025, 2025 total | Alder 2025 |
| | Brandt 2025 | Alder 2025, 2025 total |
| The percentage by which buying Brandt raises Alder's share | Alder 2025 | Brandt 2025 |
| | Alder 2025, 2025 total | Brandt 2025 |
| | Alder 2025 | Brandt 2025, 2025 total |
| The points that buying Brandt adds to it | 2025 total | Brandt 2025 |
| | 2025 total | Alder 2025, Brandt 2025 |
| | all five firms of 2025 | none |

- Proved: the mark for cells is given just when you clicked an accepted way, whatever your figure. So it's
  never given for a percentage change that's based on the later year, or for one year's sentence with a cell
  of the other year. Nor is it given if a share's market leaves out a firm, or is clicked both as a total and
  firm by firm. That this table lists the accepted ways correctly is only tested.
- Wrong cells are corrected to the nearest way that has the same base, or else to the sentence's first. That,
  and when a wrong base is called "only part of the base", are only tested.

### Arithmetic on the wrong cells

The right calculation on the wrong cells loses the mark for cells, and keeps the one for arithmetic.
The page makes one calculation from your clicks by these rules, in this order.

1. **A change of share with an added-up column.** A year's five firms, clicked in either one of the roles,
   stand for that year's market. So do four of them without that year's total, at their own sum, but three
   don't. The firms that are picked out in the other year are the ones meant in both. If both years are
   added up, the sentence's own firms are meant, whatever else is clicked. A firm that a column missed may
   be one that's meant, and its sales are then set against the other four's without a click. The change is
   always later less earlier.
2. **A change in points without a column** is the later share less the earlier. Each is that year's other
   cells over that year's cells of the base, or over the whole base if it has none of that year.
3. **A spare total cancels out,** if the base has a firm. In a takeover or a comparison, one total does so
   in either role, if both roles have a firm, whichever they are, or if the firms fit rule 5. Otherwise
   totals cancel only in the base, and only where the clicks fit rule 5. They never cancel in a share or in
   the points that a deal adds.
4. **The buyer cancels out** beside another of the other cells, in the points that a deal adds.
5. **The money that the sentence measures,** in either year, is divided by the base, if all of its cells
   were clicked and nothing else was set against the base. A change of share measures no money.
6. **Otherwise the other cells are set against the base.** Firms with one total are a share, and any other
   cells are a sum. A share or a takeover divides the other cells by the base. A change or a comparison
   first takes the base from them, or them from the base if that has the subject's own sales for the
   sentence's year, which for a change is the later one. So with the wrong firm and the later year as the
   base, a change is earlier less later.
7. **Another kind of calculation doesn't keep the mark.** So working out points when a percentage is asked
   for, on the wrong cells, loses both marks. In a takeover or a comparison, no wrong figure keeps the mark
   when the base is a whole market, as a total or as five firms, even with a total beside those. The figure
   is still explained, and a slip is still named and recorded.

Where clicks fit none of these rules, the page doesn't guess further, so even a faultless sum can lose both
marks. Euros are never set against a share.

- Proved: the right figure earns the mark for arithmetic, whatever was clicked. A wrong figure never gets
  full marks. It earns the mark for arithmetic just when the cells were wrong and it matches the page's one
  calculation, unless the page finds that they give points for a percentage. It never earns it in a takeover
  or a comparison whose base is just one year's total, or just one year's five firms.
- Proved: that calculation never divides euros by a share or a share by euros, or takes one from the other.
- It's only tested that the calculation is the one that these rules give, and is found wherever they give
  one. A change of share is tested against a plain model.

### Naming a slip

The page looks for a wrong figure's working in this order, and shows the first that gives it. A match can be
a coincidence, so the page says "may have". One match still records a slip, which costs only some practice.

1. A shaped table's own slip.
2. "Not multiplied by 100", for a whole number that's exactly a hundredth of the answer, such as 2 for 200%.
3. A slip that uses only the clicked cells, or that they amount to.
4. The right calculation on the clicked cells.
5. Any other slip.
6. A pair of slips on the clicked cells.
7. Another short arrangement of up to four clicked cells.

A calculation with no name is shown and then forgotten.

- Proved: any working that's found comes to your figure, once it's rounded. If slips are named, it's their
  working, and they can happen in this kind of sentence. Nothing is found for a right figure.
- Proved: a wrong figure that a single slip gives always gets some explanation, though it may have no name.
  The exception is a whole number that's only near a hundredth of the answer.
- Proved: steps 1 and 2 come first, whatever was clicked and however the figure was rounded, provided that
  the sentence allows the slip. No other whole number is named "Not multiplied by 100", except on that slip's
  own shaped tables. The rest of the order, and finding pairs and unnamed calculations, are only tested.
- The change in a combined share has the slips of one firm's change in points, with the pair taken as one
  firm, and "One firm left out". So rounding early there means rounding each year's combined share.
- The points that a deal adds have five slips: "A percentage given as points", "The new share, not the
  change", "Read from the wrong year", "The other year's market total" and "Not multiplied by 100".

### Shaped tables

- Proved: every slip of yours that's named is recorded, and its count of passes goes back to zero. Only an
  answer or a note's conclusion changes those records, so the end of a round forgets none.
- Proved: it takes two passes to clear a slip. A pass is full marks on a table that was shaped for it, so a
  wrong figure doesn't pass even if it earns the mark for arithmetic. The right figure with wrong cells or a
  wrong verdict neither adds to the count nor restarts it. That the page then says why is only tested.
- Proved: while a slip is uncleared, an ordinary table is followed by a shaped one, unless the random search
  for it gives up. On a shaped table, the slip's value and the answer are on opposite sides of a line, such
  as 0% or 100%, and each is more than 5 from it. The page works out correctly which is on which side.
- While any slip is uncleared, every other table is shaped, and the slips take turns. A slip's second shaped
  table is a false draft.
- It's only tested that every slip gets a table whose sentence allows it, and that what the slip is said to
  tell the reader is false.

### Merger notes

"Check a merger note" is offered on a marked table and on the report, and leads back there. A note is a
paragraph of four drafts about one table, in which one firm buys another. They give the later year's combined
share, its change in points, the points that the deal adds, and the percentage by which it raises the buyer's
share. You work them in order, with your earlier figures in view, and then conclude whether the deal needs a
closer look.

**What's dealt**
- Proved: the target is the smaller firm in the later year, each draft is fair, and at most two are false. A
  named slip gives each false one, and the slip that's shown for it does give it.
- A draft needn't be a round figure. That false ones turn up in every position, and that a note has the right
  four sentences, are only tested.
- About half of the notes need a closer look. About one in five is a close call, where whole numbers would
  give the other conclusion.
- Proved: figures that are right to one decimal place or more give the right conclusion, since no note has a
  combined share that rounds to 40.0%, or adds what rounds to 5.0 points.

**Working it**
- Proved: each sentence is marked against its own draft, as a table that wasn't shaped, so all that's proved
  above about marks and named slips holds for it. No figure is taken before its own base is locked, and that
  base can't be changed. That your clicks reach the note is only tested.
- Proved: until the conclusion is given, the note gives the page no marked answers, and no score, slip or
  count changes. No step of the drill leaves the note, swaps it, or changes an earlier answer, so only
  starting over leaves one unfinished. That the page shows no mark, and reads the same after right answers as
  after wrong ones, is only tested.
- Proved: nothing that's done in a note touches the round's table, table number or scores.

**The conclusion**
- Proved: it's taken just once, after all four sentences. A deal needs a closer look just when the later
  year's combined share is 40% or more and the deal adds 5 points or more. The exact shares decide that,
  whatever was drafted or typed. In a market of the same size, selling more never gets a deal out of one. The
  figures and the mark that the page shows for it are only tested.
- Proved: the count of right conclusions goes by that rule, takes each note once, and is changed by nothing
  else.
- A note has its own tallies. The report counts the right conclusions in all your notes, from every round.
- Proved: your slips are then recorded, each under the last kind of sentence that it was made in. No other
  slip's record changes, so the colleague's aren't recorded, and none comes any nearer to being cleared.
- They're recorded in order, as on four ordinary tables, and lead to shaped tables in the usual turn. So after
  a note that was opened from a shaped table, an ordinary one still comes first. Their order, and how many
  times each is counted, are only tested.

### Carrying an earlier answer

Once a sentence's base is locked, its keypad has a key for each earlier sentence of that note, with the name
and figure that "Your figures" shows.

- Proved: a note keeps each answer's figure, and the unrounded value that comes with it. A sentence is offered
  all of its own note's earlier answers, in order, and a round's table is offered none. Each key has its
  answer's figure and value, right or wrong. The rest of this section is only tested.
- A key is one number, with its sign and no unit. A press only adds it to your sum, and picks no cell.
- It stands for your answer before the page rounded it, so keys add no rounding error to answers that were
  given as sums. After (310 + 87) ÷ 999 × 100 the key shows 39.7%, and counts as 39.739…. After a typed 39.7
  it counts as 39.7, so your own early rounding is carried too. The line by the keys says so.
- So a note's first three sentences advise you to give the sum if you'll carry the answer. That stays in view
  beside the first three [kinds of entry](#reading-a-figure), right or wrong, and goes once the field has a
  sum. The fourth sentence, like a round's table, says that one decimal place is plenty.
- In your sum a key is written as its figure in square brackets, `[39.7]`. One that would look the same as an
  earlier key gets a prime, as in `[8.7′]`.
- For the kind of entry and its length, a key counts as the figure that it shows. So pressed alone, it gives
  that figure, to the same places.
- A sum is also refused as too long if it would take over 1000 characters with its keys written out as exact
  fractions, or if its result has over 200 digits before the point, so that it can always be saved and drawn.
  No ordinary sum comes near either.

### Saving, and old saves

- A reload keeps a round or a note where it was, with the clicked cells. It doesn't keep a half-typed sum, or
  a verdict that hasn't been checked.
- A save is checked as it's read, for such things as five firms, sales in range and no slip listed twice. One
  that can't be read gives way to a new drill, without a message. Nothing checks that a drill which was edited
  by hand could have been played.
- Marks aren't saved, so the answers in a saved round or note are marked by today's rules. A pass that's
  already saved stays, however it was earned.
- An old save may have only the figure of a note's answer, and its key then counts as that figure.
- An old save may be partway through a turn of eight kinds of sentence, without the change in a combined share
  or the points that a deal adds. It finishes that turn first.

## The code

    stet test       # runs the tests, some of them in Chromium
    stet prove      # proves the claims
    stet release    # writes the site to site/dist

site/src/words/ has the sentences and the advice, site/src/views/ draws the page, and site/src/session.stet
keeps the drill in the browser. saved/ records the layout of what's kept. The page tests share the helpers in
site/src/driving.tests. site/src/rules/ has the rules and their claims, with no vars or views.

| For | Start in site/src/rules/ with |
|-|-|
| The round, and the sentence in hand | drill.stet, work.stet |
| Dealing a table | drill_dealing.stet, invent.stet, trap.stet |
| Reading a figure | entry.stet |
| The marks | exercise.stet, and picks.stet for cells |
| Arithmetic on the wrong cells | follow_through.stet, columns.stet |
| Naming a slip | diagnosis.stet, slip.stet, method.stet |
| Recording and clearing a slip | learning.stet, habits.stet |
| Merger notes and their keys | drill_notes.stet, note.stet, merger.stet, carried.stet |

Some things are said twice on purpose, so don't merge them with the code that they check. sound_cells.stet
gives the accepted ways to click, and meaning.stet gives what a calculation comes to by school arithmetic.
Like the other spec functions, they're only for the claims. slip.tests has a plain model of the slips, and
columns.tests has one of a change of share. For the same reason, a claim writes a rule's number, such as 40,
where the code has a constant.

It uses Stet's look, extra/data_table, the dialog and tooltips widgets and the icons. It leaves
extra/data_table/grid, which selects one block of cells, since the drill picks scattered cells in two
roles. It leaves the tabs widget for a note's marks, so that all four sentences can be read down one
page. The bars are drawn by hand, since this copy of Stet has no part for charts.
