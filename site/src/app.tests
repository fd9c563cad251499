import test_tabs { css, open_tab }

with test_tabs

test "a first visit shows the sample's hubs, each with its busiest transfer" {
  tab = open_tab("/")
  expect tab.texts(css(".hub h2")) == ["Central Station", "Northgate", "Market Square"]

  // The S1 leaves the Airport at :04 and takes 14 minutes.
  expect tab.texts(css(`[aria-label="Central Station"] .story dd`)) == [":18 :48", ":20 :50"]
  expect tab.is_visible("Riders walk 3 min, miss one by 1 min and wait 29 min.")
}
