import test_tabs { BrowserTab, css, open_tab }
import ./mill_lane { mill_lane }
import ./page_steps { add_stay, figures, open_street }
import ./rules/promise { Promise }
import ./rules/samples { at, date, home, report, street_of }
import ./tuesday_yard { nothing_before_six }

with test_tabs

const addresses = [
  "/", "/nights/2027-02-02", "/patterns", "/promise", "/summary", "/entries", "/share",
]

fn say_i_was_home(tab: BrowserTab) {
  tab.click("I was home")
  add_stay(tab, "Di")
}

test "a save that fails is owned up to, until a later one goes through" {
  tab = open_street(mill_lane(), "/")
  tab.set_storage_full(true)
  say_i_was_home(tab)
  expect tab.has_text(css("main .alert"), "couldn't save")
  expect not tab.is_visible("Your time at home is in the diary.")
  tab.set_storage_full(false)
  say_i_was_home(tab)
  expect tab.count(css("main .alert")) == 0 and tab.is_visible("Your time at home is in the diary.")
  tab.visit("/share")
  expect tab.has_text(css(".about"), "has 35 entries")
}

test "a saved diary that can't be read is reported" {
  tab = open_tab("/")
  tab.store(:unsent, "street", "\{broken")
  tab.reload()
  expect tab.has_text(css("main .alert"), "can't be read")
}

test "every screen fits a phone, even with long names and words" {
  set_time_limit(120s)
  var street = mill_lane()
  street.name = "W".repeat(60)
  street.diary.add(report("M".repeat(60), at("2027-02-03 05:20"), 90, "A".repeat(200)))
  street.promises.push(Promise { ..nothing_before_six, words: "B".repeat(200) })
  tab = open_street(street, "/")
  tab.resize(360, 740)
  for address in addresses[..] + ["/summary?hide_names=true"] {
    tab.visit(address)
    expect (address, tab.overflows_horizontally(css("html"))) == (address, false)
  }
}

test "on every screen, whatever has a tip can take the focus" {
  tab = open_street(mill_lane(), "/")
  for address in addresses {
    tab.visit(address)
    out_of_reach = css(":is([data-tip], [title]):not(a, button, input, [tabindex])")
    expect (address, tab.count(out_of_reach)) == (address, 0)
  }
}

test "clicking and typing at random breaks nothing" {
  set_time_limit(120s)
  tab = open_street(mill_lane(), addresses[each(0..addresses.size)])
  tab.run_random_steps(30)
}

test "two busy years still add up" {
  set_time_limit(120s)
  var street = street_of([])
  for day in 0..730 {
    evening = at("2025-03-01 21:00") + day * 1440
    for i, name in ["Ana", "Bo", "Cy", "Di", "Ed"] {
      street.diary.add(home(name, evening, 600))
      if i < 3 {
        street.diary.add(report(name, evening + 120 + i, 4, "The same old truck"))
      }
    }
  }

  street.promises = [Promise { first_night: date("2026-03-01"), goal: :half, words: "" }]

  // Three reports of four minutes, each a minute after the last, make six minutes a night.
  tab = open_street(street, "/")
  say_i_was_home(tab)
  tab.click("Summary")
  expect tab.texts(css(".totals dd"))[..4]
    == ["73 h", "on 730 nights", "730", "from 2,190 reports, at any hour"]
  expect tab.count(css(".pattern")) == 7
  expect figures(tab) == ["42", "42"]
}
