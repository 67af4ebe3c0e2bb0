import test_tabs { css, open_tab }
import ./driving { open_on }

with test_tabs

test "the table shows each firm's sales, and totals that add up" {
  tab = open_on(:growth)
  expect tab.texts(css(".sales th")) == ["Firm", "2024", "2025"]
  expect tab.texts(css(".sales td")).join(" ")
    == "Alder 100 150 Brandt 60 45 Corvo 173 221 Dunmore 130 141 Elbe 37 68 Market total 500 625"
}

test "a first visit invents a table whose totals add up" {
  numbers = open_tab("/").texts(css(".cell span")).filter_map(text => text.to_int())
  expect numbers.size == 12
  for column in 0..2 {
    expect [0, 2, 4, 6, 8].sum(at => numbers[at + column]) == numbers[10 + column]
  }
}

test "the base can be changed until it's locked" {
  tab = open_on(:growth)
  expect tab.is_disabled("Lock in the base")
  for cell in ["Alder 2025: 150", "Alder 2024: 100", "Alder 2025: 150"] { tab.click(cell) }
  tab.click("Lock in the base")
  tab.reload()
  expect not tab.is_visible("Lock in the base")
  expect tab.texts(css(".base-step li")) == ["Alder 2024 100"]
}
