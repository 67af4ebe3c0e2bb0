import big { Integer }
import ./figure { Figure }
import ./market { Cell, Firm, Market, Year, firm_cells }
import ./merger { Merger }
import ./paragraph { Paragraph }
import ./picks { Picks }
import ./question { Measure, Question }

// The totals are 500 and 625. Alder's sales rise by a half, and its share goes from 20% to 24%,
// which is four points and a fifth.
pub fn cement() -> Market {
  Market {
    product: "cement",
    earlier_year: 2024,
    firms: [
      Firm { name: "Alder", earlier: 100, later: 150 },
      Firm { name: "Brandt", earlier: 60, later: 45 },
      Firm { name: "Corvo", earlier: 173, later: 221 },
      Firm { name: "Dunmore", earlier: 130, later: 141 },
      Firm { name: "Elbe", earlier: 37, later: 68 },
    ],
  }
}

// The totals are 800 and 1000. Alder and Brandt together go from 34% to 39.7%, of which Brandt has
// 8.7 points.
pub fn roof_tiles() -> Market {
  Market {
    product: "roof tiles",
    earlier_year: 2024,
    firms: [
      Firm { name: "Alder", earlier: 176, later: 310 },
      Firm { name: "Brandt", earlier: 96, later: 87 },
      Firm { name: "Corvo", earlier: 240, later: 281 },
      Firm { name: "Dunmore", earlier: 190, later: 204 },
      Firm { name: "Elbe", earlier: 98, later: 118 },
    ],
  }
}

// Only the second draft is false. It gives the percentage by which the combined share rose.
pub fn alder_buys_brandt() -> Paragraph {
  Paragraph {
    merger: Merger { market: roof_tiles(), buyer: 0, target: 1 },
    drafts: [40, 17, 9, 28],
  }
}

// The totals are 814 and 719. Carrying 36.9 for the combined share of 36.856… spoils the last
// answer.
pub fn delicate_note() -> Paragraph {
  var paragraph = alder_buys_brandt()
  paragraph.drafts = [37, -12, 9, 33]
  for row, (earlier, later) in [(309, 199), (88, 66), (256, 346), (93, 64), (68, 44)] {
    paragraph.merger.market.firms[row].earlier = earlier
    paragraph.merger.market.firms[row].later = later
  }

  paragraph
}

// Two calculations agree on these sales only if they'd agree on any.
pub fn irregular() -> Market {
  Market {
    ..cement(),
    firms: [
      Firm { name: "Alder", earlier: 1009, later: 1523 },
      Firm { name: "Brandt", earlier: 613, later: 457 },
      Firm { name: "Corvo", earlier: 1733, later: 2213 },
      Firm { name: "Dunmore", earlier: 1301, later: 1427 },
      Firm { name: "Elbe", earlier: 379, later: 683 },
    ],
  }
}

pub const alder_2024 = Cell.sales(0, :earlier)
pub const alder_2025 = Cell.sales(0, :later)
pub const brandt_2024 = Cell.sales(1, :earlier)
pub const brandt_2025 = Cell.sales(1, :later)
pub const corvo_2024 = Cell.sales(2, :earlier)
pub const corvo_2025 = Cell.sales(2, :later)
pub const elbe_2024 = Cell.sales(4, :earlier)
pub const elbe_2025 = Cell.sales(4, :later)
pub const total_2024 = Cell.total(:earlier)
pub const total_2025 = Cell.total(:later)
pub const firms_2024 = firm_cells(:earlier)
pub const firms_2025 = firm_cells(:later)

pub fn tenths(units: Int) -> Figure { Figure { units: Integer.from_int(units), places: 1 } }

// The other firm is Brandt.
pub fn about_alder(measure: Measure) -> Question { Question { measure, firm: 0, other: 1 } }

// Every way to click a table that's about Alder and Brandt, with the other three firms taken
// together.
pub fn ways_to_click() -> List<Picks> {
  var ways: List<Picks> = [Picks {}]
  for year in Year.all {
    firms = firm_cells(year)
    groups: List<List<Cell>> = [firms[..1], firms[1..2], firms[2..], [Cell.total(year)]]
    for group in groups {
      ways = ways.flat_map(way => [
        way,
        Picks { ..way, base: way.base + group },
        Picks { ..way, others: way.others + group },
      ])
    }
  }

  ways.filter(way => not way.base.is_empty())
}

test "the sample's totals are the sums of its columns" {
  expect cement().at(:total(:earlier)) == 500 and cement().at(:total(:later)) == 625
}
