# Percent of What

A drill for market analysts who write sentences such as "its share rose by a fifth". The page
invents a table of firms' sales, and gives you a sentence to fill in or a colleague's draft to judge.

1. Click the **base**, which is what you'll divide by, and lock it in.
2. Click the other cells that you use.
3. Type your figure, or the whole sum, as in `(150 - 100) / 100 * 100`.

If the figure is wrong, the page searches short wrong calculations for one that gives it, and shows
that beside the right working. It knows 20 slips by name. After one of those, later tables are shaped
so that the same slip leads somewhere plainly false, such as sales that "fell by 140%". Two right
answers on such tables clear it. A round has ten tables and ends in a report. Your progress stays in
your browser.

It's written in Stet, whose pages are experimental. It has only been tried in Chromium.

    stet run --watch    # serves it, with Node 22.15 or later
    stet test           # runs the tests, some of them in Chromium
    stet prove          # proves the claims
    stet release        # writes the site to site/dist

## The rules that it keeps

| Rule | Proved | Only tested |
|-|-|-|
| A market's total is the sum of its firms' sales. | The total of either year is the sum of that year's five cells. | The table draws those numbers. |
| Rounding happens only at the end. | The answer to each of the eight kinds of question is an exact fraction. Rounding gives a nearest figure, and a typed figure matches just when it's a nearest one. No true share reaches 100%, and nor does any true fall. | The working that's shown comes to that answer. A typed sum is read correctly and rounded once. |
| Cells are scored separately from arithmetic. | The mark for cells doesn't depend on the figure, and the needed cells earn it. The right figure earns the mark for arithmetic whatever was clicked. A wrong figure never gets full marks. | Which cells are needed, that wrong ones lose the mark, the credit for a right sum on wrong cells, the verdict's mark, and adding up the scores. |
| A wrong method is named only if it reproduces the typed figure. | Whatever the search finds has a value that rounds to the typed figure, and it finds nothing for a right figure. | Working out a calculation's value, that each slip's calculation fits its name, and that the search finds a slip when there is one. |
| Later tables expose the same error. | On a shaped table, the slip's value and the answer are on opposite sides of a line, such as 0% or 100%, and each is more than 5 from it. | That such a table is found for every slip, when it's set, and the wording of its conclusion. |
| The base comes before the calculation. | No figure is taken before the base is locked, or once the table is marked. Clicking a cell can't change a locked base. | The page has nowhere to type until then, and a reload or a second tab doesn't unlock it. |

It's also proved that the page asks before it starts over. Nothing that's drawn is proved. Page tests
read back the table, the sentences, the working, the bars and the scores.

## What the brief left open

- A figure is judged to the places that it's typed with, up to four. So 17, 16.7 and 16.67 are all
  right for 16.666…, but 17.0 and 16.6 aren't. An exact half may be rounded either way.
- A typed sum is rounded to one place, or to three if it's between −1 and 1.
- A draft is right if it's right to the nearest whole number. A false one is at least 3 out.
- The right calculation on the wrong cells loses the mark for cells, and keeps the one for
  arithmetic.
- The base of a percentage change in a share is the earlier share, which takes two cells. For points,
  it's both years' totals. Clicking all five firms in place of each total is accepted too.
- The search tries each slip, the right sum on the clicked cells, pairs of slips, and other short
  arrangements of up to four clicked cells. A match can be a coincidence, so the page says "may have".
- Only named slips get shaped tables. While any is uncleared, every other table is shaped, and they
  take turns. Making a slip again restarts its count.

## The code

site/src/rules/ has the rules and their claims, with no vars or views, and drill.stet there ties them
together. site/src/words/ has the sentences and the advice, site/src/views/ draws the page, and
site/src/session.stet keeps the drill in the browser. saved/ records the layout of what's kept.

It uses Stet's look, extra/data_table, the dialog widget and the icons. It leaves
extra/data_table/grid, which selects one block of cells, since the drill picks scattered cells in two
roles. The bars are drawn by hand, since this copy of Stet has no part for charts.
