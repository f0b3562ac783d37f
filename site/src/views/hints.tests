import test_tabs { css }
import ../helpers { tamper, open_page, swing }

with test_tabs

test "hints come one at a time, belong to one trouble, and go once it's mended" {
  tab = open_page()
  swing(tab, "Pump higher")
  tab.click("A hint")
  swing(tab, "Pump higher")
  expect tab.count(css(".hints p")) == 0

  swing(tab, "An hour ago")
  expect tab.is_visible("To put right: Biscuit is lost")
  tab.click("Another hint")
  tab.click("The answer")
  expect tab.texts(css(".hints p"))[2] == "An hour ago, hide a letter in the umbrella."
  expect tab.count(css(".hints button")) == 0

  tamper(tab, "The furled umbrella", "Hide a letter in Mr Finch's umbrella")
  expect tab.count(css(".hints")) == 0
}
