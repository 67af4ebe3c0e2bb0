import ./figure { unrounded_text }
import ./samples { about_alder, cement }

fn answer_text(question: Question) -> Text { unrounded_text(question.answer(cement())) }

test "each measure has the answer that was worked out by hand" {
  expect answer_text(about_alder(:share)) == "24"
  expect answer_text(about_alder(:growth)) == "50"
  expect answer_text(about_alder(:share_points)) == "4"
  expect answer_text(about_alder(:share_growth)) == "20"
  expect answer_text(about_alder(:combined_share)) == "31.2"
  expect answer_text(about_alder(:combined_growth)) == "21.875"
  expect answer_text(about_alder(:comparison)) == "233.333…"
  expect answer_text(about_alder(:takeover)) == "30"
  expect answer_text(about_alder(:combined_points)) == "−0.8"
  expect answer_text(about_alder(:takeover_points)) == "7.2"
}

test "a fall is negative, and a question can be about the earlier year" {
  expect answer_text(Question { measure: :share_growth, firm: 1, other: 0 }) == "−40"
  expect answer_text(Question { measure: :share, firm: 1, other: 0, year: :earlier }) == "12"
}
