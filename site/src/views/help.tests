import test_tabs { open_tab, role }

with test_tabs

test "the help opens and closes" {
  tab = open_tab("/")
  tab.click("How it works")
  expect tab.has_text(role(:dialog), "a launch every 10 days, and flights from 30 days up")
  expect tab.has_text(role(:dialog), "with any number of full laps of the sun")
  expect tab.has_text(role(:dialog), "A window of 20 days is three of them.")
  expect tab.has_text(role(:dialog), "only if its passing speed, as shown, is within your limit")
  expect tab.has_text(role(:dialog), "takes the cheapest trip's place in the table, on the card")
  if each(true, false) { tab.press("escape") } else { tab.click("Close") }
  expect not tab.is_visible(role(:dialog))
}
