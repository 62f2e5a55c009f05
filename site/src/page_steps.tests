// What page tests do and read back, whichever street they're about. A page test begins at 9 am on
// Monday, March 1, 2027.
import json
import test_tabs { BrowserTab, css, open_blank_tab }
import ./rules/street { Street }

pub fn open_street(street: Street, address: Str, browser: Str = "tab") -> BrowserTab {
  tab = open_blank_tab(browser: browser)
  tab.visit("/")
  tab.store(:unsent, "street", json.encode(street))
  tab.visit(address)
  tab
}

pub fn saved_street(tab: BrowserTab) -> Street {
  json.decode<Street>(tab.stored(:unsent, "street") else "")
}

// These two finish a form that's open.
pub fn add_report(tab: BrowserTab, name: Str, kind: Str = "Engine running") {
  tab.type("Your name", name)
  tab.type("Kind of noise", kind)
  tab.click("Add report")
}

pub fn add_stay(tab: BrowserTab, name: Str) {
  tab.type("Your name", name)
  tab.click("Add time at home")
}

pub fn form_errors(tab: BrowserTab) -> List<Text> { tab.texts(css("form [role=alert]")) }

pub const kept = "The promise has been kept so far"
pub const not_kept = "The promise has not been kept"
pub const too_close = "It's too close to call"
pub const too_soon = "It's too soon to say"

// For each promise, its headline and then its reason.
pub fn verdict(tab: BrowserTab) -> List<Text> { tab.texts(css(".verdict > *")) }

pub fn headline(tab: BrowserTab) -> Text { tab.texts(css(".verdict h3"))[0] }

pub fn reason(tab: BrowserTab) -> Text { tab.texts(css(".verdict p"))[0] }

// For each promise, the figures before and since.
pub fn figures(tab: BrowserTab) -> List<Text> { tab.texts(css(".figure b")) }

pub fn headlines_and_figures(tab: BrowserTab) -> List<Text> {
  tab.texts(css(".verdict h3, .figure b"))
}

// Before and since, as in "13 of 14".
pub fn nights_counted(tab: BrowserTab) -> List<Text> { tab.texts(css(".period dd:first-of-type")) }

pub fn uncovered(tab: BrowserTab) -> List<Text> { tab.texts(css(".uncovered b")) }

// For each breach, its episode's times and then its minutes.
pub fn breaches(tab: BrowserTab) -> List<Text> { tab.texts(css(".breaches :is(a, b)")) }

// A number of minutes after noon, as a field takes it, such as "23:05".
pub fn time_as_typed(after_noon: Int) -> Text {
  "{((after_noon / 60 + 12) % 24).zero_pad(2)}:{(after_noon % 60).zero_pad(2)}"
}

// The same as the page shows it, such as "11:05 PM".
pub fn time_as_shown(after_noon: Int) -> Text {
  hour = (after_noon / 60 + 11) % 12 + 1
  "{hour}:{(after_noon % 60).zero_pad(2)} {if after_noon < 720 { "PM" } else { "AM" }}"
}
