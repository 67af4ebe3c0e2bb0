import ../rules/question { Measure }
import ../rules/samples { about_alder }

test "the base's bar is labelled with the base, and the other with what's measured" {
  names = Names { firm: "Alder", other: "Brandt", year: 2025, earlier: 2024, later: 2025 }
  expect Measure.all.map(measure => labels(about_alder(measure), names)) == [
    ("The whole market in 2025", "Alder"),
    ("Alder’s sales in 2024", "Alder’s sales in 2025"),
    ("Alder’s share in 2024", "Alder’s share in 2025"),
    ("Each year’s whole market", "Alder’s share in 2025"),
    ("The whole market in 2025", "Alder and Brandt"),
    ("Their sales in 2024", "Their sales in 2025"),
    ("Brandt’s sales", "Alder’s sales"),
    ("Alder alone", "Alder with Brandt"),
    ("Each year’s whole market", "Their share in 2025"),
    ("The whole market in 2025", "Alder with Brandt"),
  ]
}
