import ../rules/entry { read_entry }
import ../rules/samples { about_alder, cement, tenths }

fn about(measure: Measure, draft: Int? = none) -> Exercise {
  Exercise { market: cement(), question: about_alder(measure), draft }
}

fn corrected(exercise: Exercise) -> Sentence {
  with_figure(exercise, Figure.rounded(exercise.question.answer(exercise.market), 1))
}

test "each measure has its sentence" {
  expect Measure.all.map(measure => corrected(about(measure)).text()) == [
    "Alder had 24.0% of the market in 2025.",
    "Alder’s sales rose by 50.0% between 2024 and 2025.",
    "Alder’s market share rose by 20.0% between 2024 and 2025.",
    "Alder’s market share rose by 4.0 percentage points between 2024 and 2025.",
    "Together, Alder and Brandt had 31.2% of the market in 2025.",
    "The combined sales of Alder and Brandt rose by 21.9% between 2024 and 2025.",
    "In 2025, Alder sold 233.3% more than Brandt.",
    "On 2025 sales, buying Brandt would raise Alder’s share by 30.0%.",
    "The combined share of Alder and Brandt fell by 0.8 percentage points between 2024 and 2025.",
    "On 2025 sales, buying Brandt would add 7.2 percentage points to Alder’s share.",
  ]
}

test "a blank doesn't give the direction away, and a minus sign makes it a fall" {
  expect as_set(about(:growth)).text()
    == "Alder’s sales rose or fell by ___% between 2024 and 2025."
  expect with_figure(about(:comparison), tenths(-125)).text()
    == "In 2025, Alder sold 12.5% less than Brandt."
  expect with_figure(about(:takeover_points), tenths(-125)).amount == "−12.5 percentage points"
}

test "a draft says a round percentage in words, but never points" {
  expect as_set(about(:share_growth, draft: -20)).text()
    == "Alder’s market share fell by a fifth between 2024 and 2025."
  expect as_set(about(:share_growth, draft: 15)).amount == "15%"
  expect as_set(about(:share_points, draft: 20)).amount == "20 percentage points"
  expect as_set(about(:combined_points, draft: 20)).amount == "20 percentage points"
  expect as_set(about(:share_points, draft: -1)).amount == "1 percentage point"
}

test "each fraction has its own words" {
  words = [10, 20, 25, 33, 40, 50, 67, 75].filter_map(draft => draft_words(draft, :growth))
  expect words.join(", ")
    == "a tenth, a fifth, a quarter, a third, two fifths, half, two thirds, three quarters"
}

test "the page reads its own wording of a figure, and never in a sentence with another unit" {
  (written_for, asked) = (each(Measure.all), each(Measure.all))
  for figure in [Figure.whole(1), Figure.whole(4), tenths(167)] {
    amount = with_figure(about(written_for), figure).amount
    is_same_unit = amount == with_figure(about(asked), figure).amount
    for typed in [amount, short_text(figure, written_for)] {
      read: Figure? = read_entry(typed, asked.unit()).figure catch _ { none }
      expect read == if is_same_unit { some(figure) } else { none }
    }
  }
}
