import test_tabs { css, open_tab, wait }
import ../mill_lane { mill_lane, odd_wording }
import ../page_steps { open_street, saved_street }
import ../rules/samples { at, home, report, street_of }

with test_tabs

test "withdrawing a report takes it out of the figures, and restoring it puts it back" {
  tab = open_street(mill_lane(), "/entries")
  tab.type(css("input[type=search]"), "Beeping")
  tab.click("Withdraw Bo's entry for Wed, Feb 3, 2027, 5:10 AM to 5:40 AM")
  expect tab.texts(css(".standing .badge")) == ["Withdrawn"]
  expect open_tab("/").texts(css(".totals dd"))[0] == "1 h 15 min"
  tab.click("Restore Bo's entry for Wed, Feb 3, 2027, 5:10 AM to 5:40 AM")
  expect open_tab("/").texts(css(".totals dd"))[0] == "1 h 25 min"
}

test "the latest entry is first, and one from the future is marked and not counted" {
  street =
    street_of([home("Ana", at("2027-02-28 22:00"), 540), home("Bo", at("2027-03-01 22:00"), 540)])
  tab = open_street(street, "/entries")
  expect tab.texts(css(".when a")) == ["Mon, Mar 1, 2027", "Sun, Feb 28, 2027"]
  expect tab.texts(css(".standing .badge")) == ["In the future", "Counted"]
  tab.click("Nights")
  expect tab.texts(css(".night .outcome")) == ["Quiet"]
}

test "a report from a clock that's ahead joins the figures once it has happened" {
  tab = open_street(street_of([report("Bo", at("2027-03-01 09:00"), 5)]), "/summary")
  wait(3m)
  expect tab.count(css(".episode")) == 0
  wait(2m)
  expect tab.count(css(".episode")) == 1
}

test "what's typed is saved to the letter" {
  tab = open_street(street_of([]), "/entries")
  expect tab.is_visible("There are no entries yet.")
  tab.click("I heard noise")
  tab.type("Your name", "Ana")
  tab.type("Kind of noise", "Forklift or cages")
  tab.type("In your own words", odd_wording)
  tab.click("Add report")
  saved = saved_street(tab)
  expect saved.diary.entries.values().map(entry => (entry.words, entry.noise))
    == [(odd_wording, some(:forklift))]
}

test "the example's entries can't be withdrawn" {
  tab = open_tab("/entries")
  expect tab.count(css(".standing")) > 0 and tab.count(css(".standing button")) == 0
}
