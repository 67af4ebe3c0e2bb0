import ./entry { read_entry }
import ./method { calculation_with }
import ./question { Measure }
import ./samples { about_alder, cement }
import ./slip { slips_for }

fn corvo_share(year: market.Year) -> Calculation {
  :percent(:cell(:sales(2, year)), :cell(:total(year)))
}

test "each percentage on the way gets one line, and isn't rounded" {
  rise = Calculation.minus(corvo_share(:later), corvo_share(:earlier))
  expect Calculation.percent(rise, corvo_share(:earlier)).steps(cement()) == [
    "Corvo’s 2025 share: 221 ÷ 625 × 100 = 35.36",
    "Corvo’s 2024 share: 173 ÷ 500 × 100 = 34.6",
    "(35.36 − 34.6) ÷ 34.6 × 100 = 2.196…",
  ]
}

test "a calculation that rounds early shows where it did" {
  rise = Calculation.minus(:rounded(corvo_share(:later), 0), :rounded(corvo_share(:earlier), 0))
  expect rise.steps(cement()) == [
    "Corvo’s 2025 share: 221 ÷ 625 × 100 = 35.36 → 35",
    "Corvo’s 2024 share: 173 ÷ 500 × 100 = 34.6 → 35",
    "35 − 35 = 0",
  ]
}

test "a sum is bracketed where it has to be" {
  three = Calculation.sum_of_cells(market.firm_cells(:earlier)[..3])
  expect Calculation.half(three).steps(cement()) == ["(100 + 60 + 173) ÷ 2 = 166.5"]
}

test "dividing by zero has no value" {
  total = Calculation.cell(:total(:later))
  expect Calculation.percent(total, :minus(total, total)).value(cement()) is none
}

// Alder's and Brandt's shares and rates come out exactly, so no number in these lines is cut short.
test "typing in the last line of a slip's working gives that slip's figure" {
  for measure in Measure.all {
    for slip in slips_for(measure) {
      calculation = calculation_with(about_alder(measure), [slip])
      exact = calculation.value(cement()) else panic("it divides by zero")
      expect read_entry(calculation.formula(cement()), :percent).figure.is_rounding_of(exact)
    }
  }
}
