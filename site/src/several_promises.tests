// A yard that has promised more than one thing.
import test_tabs { BrowserTab, css, open_tab }
import ./page_steps { headlines_and_figures, kept, not_kept, open_street, too_soon }
import ./rules/promise { Promise }
import ./rules/samples { at, date, report }
import ./tuesday_yard { Story, half_the_noise, no_alarms, saved_with_one_promise, yard_with_alarms }

with test_tabs

const half = "Half the noise in quiet hours, or less"
const alarms = "No noise from reversing alarms in quiet hours"

fn terms(tab: BrowserTab) -> List<Text> { tab.texts(css(".terms b")) }

fn open_form(tab: BrowserTab, number: Int) {
  tab.click(css(".findings:nth-of-type({number}) button"))
}

test "each promise has its own findings, which stay as they are when another is removed" {
  tab = open_street(yard_with_alarms(Story {}, [half_the_noise, no_alarms]), "/")
  expect tab.texts(css(".brief :is(b, a)")) == [half, "{not_kept}.", alarms, "{kept}."]
  expect tab.texts(css(".promise-line"))
    == ["↑ Since the promise: {half}", "↑ Since the promise: {alarms}"]
  for screen in ["Summary", "Promise"] {
    tab.click(screen)
    expect headlines_and_figures(tab) == [not_kept, "60", "60", kept, "10", "0"]
      and terms(tab) == [half, alarms]
  }

  findings = tab.texts(css(".findings"))
  open_form(tab, 1)
  tab.click("Remove it")
  expect tab.texts(css(".findings")) == findings[1..]
}

// The engine stops at 5:30 from the night of February 16.
const second_try = Story {
  minutes_since: 30,
  extra: ["03", "10"].map(day => report("Ana", at("2027-02-{day} 05:00"), 60)),
}

const half_again = Promise { ..half_the_noise, first_night: date("2027-02-15") }

test "promises are listed by their first nights, and a summary judges each on its own dates" {
  tab = open_street(yard_with_alarms(second_try, [half_again]), "/promise")
  tab.click("Record another promise")
  tab.type("From the night of", "2027-02-01")
  tab.type("What counts as keeping it", "Half the noise, or less")
  tab.click("Save the promise")
  expect headlines_and_figures(tab) == [not_kept, "60", "45", kept, "60", "30"]
  tab.click("Nights")
  expect tab.texts(css(".night:has(+ .promise-line) .date")) == ["Mon, Feb 15", "Mon, Feb 1"]

  tab.visit("/summary?from=2027-01-04&to=2027-02-14")
  expect headlines_and_figures(tab) == [not_kept, "60", "60", too_soon, "60", "Unknown"]
  expect tab.texts(css(".whole-diary b")) == ["{not_kept}.", "{kept}."]
}

test "changing a promise keeps its place among those of its night, even beside its twin" {
  tab = open_street(yard_with_alarms(Story {}, [no_alarms, half_the_noise, no_alarms]), "/promise")
  open_form(tab, 3)
  tab.click("All kinds")
  tab.click("Save the promise")
  expect terms(tab) == [alarms, half, "No noise in quiet hours"]
}

test "a form that's open while another tab removes a promise never touches a different one" {
  street = yard_with_alarms(Story {}, [half_the_noise, no_alarms, half_again])
  (removed, button, left) = each(
    (1, "Save the promise", "No noise in quiet hours; {half}"),
    (1, "Remove it", "{half}"),
    (2, "Save the promise", "{half}; No noise in quiet hours; {half}"),
    (2, "Remove it", "{half}; {half}"),
  )

  tab = open_street(street, "/promise")
  open_form(tab, 2)
  tab.click("All kinds")
  other = open_tab("/promise")
  open_form(other, removed)
  other.click("Remove it")
  tab.click(button)
  expect terms(tab).join("; ") == left and terms(other) == terms(tab)
}

test "the patterns can be split at any promise's first night" {
  tab = open_street(
    yard_with_alarms(Story {}, [half_again, half_the_noise, no_alarms]),
    "/patterns",
  )
  tab.click("Before promise")
  expect tab.texts(css(".noisy")) == ["4"] and tab.count(css("option")) == 2
  tab.type("Split at the promise from the night of", "Feb 15, 2027")
  expect tab.texts(css(".noisy")) == ["6"]
}

test "a diary that was saved with its one promise opens with that, covering everything" {
  tab = open_tab("/")
  tab.store(:unsent, "street", saved_with_one_promise())
  tab.visit("/promise")
  expect headlines_and_figures(tab) == [not_kept, "60", "60"] and terms(tab) == [half]

  for step in ["Record another promise", "Save the promise"] { tab.click(step) }
  tab.reload()
  expect terms(tab) == [half, "No noise in quiet hours"]
}

test "so does one that was saved with none" {
  tab = open_tab("/")
  tab.store(
    :unsent,
    "street",
    `{"name":"Mill Lane","quiet_hours":{"start":600,"end":1140},"diary":{"entries":{},"turns":{}}}`,
  )
  tab.visit("/promise")
  expect tab.is_visible("Record a promise") and tab.count(css("main .alert")) == 0
}
