import test_tabs { css, open_tab }
import ../page_helpers { figure_at, open_plan, summary }

with test_tabs

test "each suggestion does what it says" {
  tab = open_tab("/")
  tab.resize(1440, 900)
  tab.type("Rows", "Branch")
  tab.click("“Give me 6% more overall.”")
  expect summary(tab) == "Preview | Grand total | 127,087 | +7,194 (+6.0%) from 119,893"
  expect figure_at(tab, "Hainan", "Q1") == 6434 and figure_at(tab, "Japan", "Apr") == 2461
  tab.press("escape")

  tab.click("“Iceland should bring 1,500.”")
  expect tab.is_visible("48 empty cells borrow last year's shape.")
  tab.press("escape")

  tab.click("“Get Hainan to 25,000.”")
  expect summary(tab).starts_with("Can't be placed | Hainan")
  tab.press("escape")

  tab.click("“12% more East Asia, same total.”")
  expect figure_at(tab, "East Asia", "Year") == 32_109
  expect figure_at(tab, "All destinations", "Year") == 119_893
}

test "another plan has no suggestions" { expect open_plan().count(css(".suggestions")) == 0 }
