// Makes up tables of sales. Floats only choose the whole numbers that go in them.
import random { Rng }
import ./market { Firm, Market, Row, Sales, firm_count }

const products: List<Text> = [
  "cement", "baby formula", "ferry crossings", "hearing aids", "pet insurance", "cinema tickets",
  "road salt", "frozen pizza", "lift repairs", "school uniforms", "contact lenses",
  "parcel lockers", "bottled gas", "payroll software", "roof tiles", "coach travel",
]

const firm_names: List<Text> = [
  "Alder", "Brandt", "Corvo", "Dunmore", "Elbe", "Fenwick", "Garnier", "Halden", "Istria", "Juno",
  "Kestrel", "Lumen", "Marlow", "Norvik", "Orsini", "Pellam", "Quill", "Rovira", "Sable", "Tarn",
]

// The later year's sales are between 1/swing and swing times the earlier year's. The market as a
// whole swings, and each firm swings within it.
pub data Climate { market_swing: F64, firm_swing: F64 }

pub const calm = Climate { market_swing: 1.3, firm_swing: 1.45 }
pub const breezy = Climate { market_swing: 1.6, firm_swing: 1.55 }
pub const stormy = Climate { market_swing: 2.4, firm_swing: 2.4 }

pub fn invent_market(edit rng: Rng, climate: Climate) -> Market {
  trend = swing(edit rng, climate.market_swing)
  var firms = List<Firm>()
  for name in rng.sample(firm_names, firm_count).sorted() {
    size = 110.0 * swing(edit rng, 4.0)
    firms.push(Firm {
      name,
      earlier: as_sales(size),
      later: as_sales(size * trend * swing(edit rng, climate.firm_swing)),
    })
  }

  Market {
    product: products[rng.below(products.size)],
    earlier_year: u16(2018 + rng.below(8)),
    firms,
  }
}

// Resizes two firms to about these percentages of the later year's market. Each keeps its growth.
pub fn give_shares(edit market: Market, one: (Row, F64), another: (Row, F64)) {
  rest = market.at(:total(:later)) - market.firms[one.0].later - market.firms[another.0].later
  per_point = F64(rest) / (100.0 - one.1 - another.1)
  for (row, share) in [one, another] {
    edit firm = market.firms[row]
    scale = share * per_point / F64(firm.later)
    firm.earlier = as_sales(F64(firm.earlier) * scale)
    firm.later = as_sales(F64(firm.later) * scale)
  }
}

// Halving is as likely as doubling.
fn swing(edit rng: Rng, most: F64) -> F64 { most.pow(2.0 * rng.float() - 1.0) }

fn as_sales(size: F64) -> Sales { size.round().to_int_clamped(1, market.max_sales) }
