import ./figure { unrounded_text }
import ./market { Market }
import ./question { Measure }
import ./samples { about_alder, cement }
import ./slip { slips_for }

test "the working that's shown comes to exactly the answer" (market: Market, question: Question) {
  worked = right_calculation(question).value(market) else panic("it divides by zero")
  expect worked.minus(question.answer(market)).is_zero()
}

fn slipped_values(question: Question) -> List<Text> {
  slips_for(question.measure).map(slip => {
    value = calculation_with(question, [slip]).value(cement()) else panic("it divides by zero")
    "{slip.name} {unrounded_text(value)}"
  })
}

// Elbe's share goes from 7.4% to 10.88%, and Dunmore ends with 22.56%, so rounding them shows.
fn about_elbe(measure: Measure) -> Question { Question { measure, firm: 4, other: 3 } }

test "the slips in a share give what was worked out by hand" {
  expect slipped_values(about_alder(:share))
    == ["rivals_only 31.578…", "wrong_total 30", "wrong_year 20", "unscaled 0.24"]
  expect slipped_values(about_elbe(:combined_share)) == [
    "averaged 16.72",
    "partner_left_out 10.88",
    "counted_twice 27.284…",
    "rivals_only 50.240…",
    "wrong_total 41.8",
    "wrong_year 33.4",
    "unscaled 0.334…",
    "rounded_to_whole 34",
    "rounded_to_tenths 33.5",
  ]
}

test "the slips in a growth of sales give what was worked out by hand" {
  expect slipped_values(about_alder(:growth)) == [
    "wrong_end 33.333…",
    "ratio_for_change 150",
    "market_as_base 10",
    "backwards −50",
    "money_for_percent 50",
    "unscaled 0.5",
  ]
  expect slipped_values(about_alder(:combined_growth)) == [
    "wrong_end 17.948…",
    "ratio_for_change 121.875",
    "rates_added 25",
    "averaged 12.5",
    "partner_left_out 50",
    "market_as_base 7",
    "backwards −21.875",
    "money_for_percent 35",
    "unscaled 0.218…",
  ]
}

test "the slips in a change of share give what was worked out by hand" {
  expect slipped_values(about_elbe(:share_points)) == [
    "percent_for_points 47.027…",
    "sales_for_share 83.783…",
    "level_for_change 10.88",
    "wrong_total 6.2",
    "later_total_twice 4.96",
    "backwards −3.48",
    "unscaled 0.034…",
    "rounded_to_whole 4",
    "rounded_to_tenths 3.5",
  ]
  expect slipped_values(about_elbe(:share_growth)) == [
    "points_for_percent 3.48",
    "wrong_end 31.985…",
    "sales_for_share 83.783…",
    "ratio_for_change 147.027…",
    "level_for_change 10.88",
    "backwards −47.027…",
    "unscaled 0.470…",
    "rounded_to_whole 57.142…",
    "rounded_to_tenths 47.297…",
  ]
}

// Elbe and Dunmore go from 167 of 500 to 209 of 625, which is from 33.4% to 33.44%.
test "the slips in a change of combined share give what was worked out by hand" {
  expect slipped_values(about_elbe(:combined_points)) == [
    "percent_for_points 0.119…",
    "sales_for_share 25.149…",
    "level_for_change 33.44",
    "partner_left_out 3.48",
    "wrong_total 8.4",
    "later_total_twice 6.72",
    "backwards −0.04",
    "unscaled 0.000…",
    "rounded_to_whole 0",
    "rounded_to_tenths 0",
  ]
}

test "the slips in setting one firm against another give what was worked out by hand" {
  expect slipped_values(about_alder(:comparison)) == [
    "points_for_percent 16.8",
    "wrong_end 70",
    "ratio_for_change 333.333…",
    "wrong_year 66.666…",
    "backwards −233.333…",
    "money_for_percent 105",
    "unscaled 2.333…",
  ]
  expect slipped_values(about_alder(:takeover)) == [
    "points_for_percent 7.2",
    "wrong_end 23.076…",
    "ratio_for_change 130",
    "level_for_change 31.2",
    "wrong_year 60",
    "unscaled 0.3",
  ]
}

test "the slips in the points that a deal adds give what was worked out by hand" {
  expect slipped_values(about_alder(:takeover_points)) == [
    "percent_for_points 30",
    "level_for_change 31.2",
    "wrong_total 9",
    "wrong_year 12",
    "unscaled 0.072",
  ]
}
