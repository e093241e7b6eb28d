import test_tabs { css, open_tab }

with test_tabs

test "the chosen vendor is marked in the market" {
  tab = open_tab("/")
  expect tab.texts(css(".stall.target .name")) == ["Mira"]
  tab.click("Meet Tomas")
  expect tab.texts(css(".stall.target .name")) == ["Tomas"]
  expect tab.texts(css("[aria-pressed=true] small")) == ["low · “eh” · quick"]
}
