import ../rules/question { Measure }
import ../rules/samples { about_alder, cement }

test "each base is explained with the right firm and the right year" {
  bases = Measure.all.map(measure => about_base(Exercise {
    market: cement(),
    question: about_alder(measure),
  }))

  expect bases == [
    "The base is the whole market in 2025, including Alder.",
    "The base is where Alder started: its sales in 2024.",
    "The base is Alder’s share in 2024: its sales over that year’s total.",
    "Each share has its own year’s total as its base. Points are the gap between the two.",
    "The base is the whole market in 2025, which already includes both firms.",
    "The base is where the pair started: both firms’ sales in 2024, added up.",
    "The base is what follows “than”: Brandt’s sales in 2025.",
    "The base is what Alder has alone. A deal leaves the total as it is, so sales will do.",
    "Each year’s total is the base for that year’s combined share. Points are the gap between the two.",
    "The base is the whole market in 2025. The deal adds Brandt’s share of it.",
  ]
}
