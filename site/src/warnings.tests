import test_tabs { css }
import ./helpers { has_walnut, open_street }

with test_tabs

test "full storage is mentioned once, and the edits still happen" {
  tab = open_street()
  tab.set_storage_full(true)
  tab.click("Kick, step 2")
  tab.click("Kick, step 3")
  expect tab.count(css(".toast"), showing: "won't save your street") == 1
  expect has_walnut(tab, "Kick, step 3")
}
