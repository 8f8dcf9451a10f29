import test_tabs { css, wait }
import ../pages { open_small }

with test_tabs

test "a site's card shows each bid, and follows the sliders" {
  tab = open_small()
  tab.click("Loyal: Anna Adler")
  expect tab.texts(css(".verdict"))
    == ["With Anna Adler for 25 years. Stays, at 40 h of driving a year."]
  expect tab.texts(css(".bids .person")) == ["Anna Adler", "Bernd Busch"]
  tab.type("Pull of Bernd Busch", "31")
  expect tab.texts(css(".verdict"))
    == ["With Anna Adler for 25 years. Goes to Bernd Busch, at 27 h of driving a year."]
  expect tab.texts(css(".bids .person")) == ["Bernd Busch", "Anna Adler"]
  expect tab.texts(css(".bids .total")) == ["−9.0 points", "−10.0 points"]
  expect tab.texts(css(".bids small"))
    == ["pull +31 · drive −40.0", "pull 0 · familiarity +50.0 · drive −60.0"]
}

test "an uncovered site's card says what training each engineer lacks, until Escape closes it" {
  tab = open_small()
  tab.press_in("Mixed: uncovered", "enter")
  expect tab.texts(css(".untrained")) == ["Not trained for it: Anna (Press), Bernd (Laser)"]
  expect tab.count(css(".bids li")) == 0
  tab.press("escape")
  expect tab.count(css(".untrained")) == 0
}

test "an engineer's card lists the border customers, and a click draws one in" {
  tab = open_small()
  tab.click("About Bernd Busch")
  expect tab.texts(css(".joining span")) == ["Border", "Loyal", "Near"]
  expect tab.texts(css(".joining button")) == ["at +13", "at +31", "at +81"]
  expect tab.texts(css("#map .tag")) == ["Border", "Loyal", "Near"]
  tab.click("Set the pull to +13 for Border")
  wait(2s)
  expect tab.is_visible("Border: Bernd Busch")
  expect tab.texts(css(".leaving span, .leaving button")) == ["Border", "at +12"]
}
