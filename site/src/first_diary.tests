// The example in README.md, from starting a diary to reading its summary.
import test_tabs { BrowserTab, css, open_tab, wait }
import ./page_steps { add_report, add_stay }

with test_tabs

fn follow_the_example(tab: BrowserTab) {
  tab.click("Start your own diary")
  tab.type("Street or building", "Mill Lane")
  for button in ["Save", "I was home"] { tab.click(button) }
  add_stay(tab, "Ana")
  tab.click(css(".night"))
  for (name, from, words) in [("Ana", "23:00", "Truck idling"), ("Bo", "23:05", "Woke the baby")] {
    tab.click("I heard noise")
    tab.type("Started at", from)
    tab.type("Minutes", "10")
    tab.type("In your own words", words)
    add_report(tab, name)
  }

  tab.click("Summary")
}

test "two reports of last night make one episode, at whatever time the diary is begun" {
  set_time_limit(120s)

  // It's then 9 am, just past noon, within the quiet hours on each side of midnight, or Saturday.
  (later, evening) = each(
    (0h, "Sun, Feb 28"),
    (3h + 2m, "Sun, Feb 28"),
    (14h + 7m, "Sun, Feb 28"),
    (18h, "Sun, Feb 28"),
    (120h, "Fri, Mar 5"),
  )

  // The page's clock begins with its first tab.
  open_tab("/share").close()
  wait(later)
  tab = open_tab("/")
  follow_the_example(tab)
  expect tab.texts(css("h1")) == ["Noise diary: Mill Lane"]
  expect tab.texts(css(".totals dd"))[..4]
    == ["15 min", "on 1 night", "1", "from 2 reports, at any hour"]
  expect tab.texts(css(".episode h3")) == ["{evening}, 2027, 11:00 PM to 11:15 PM"]
  expect tab.texts(css("blockquote")) == ["Truck idling", "Woke the baby"]
  expect tab.texts(css(".facts")) == [
    "Engine running for 15 min, heard by 2 neighbors. The reports add up to 20 min, but each minute counts once.",
  ]
}
