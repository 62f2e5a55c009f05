import test_tabs { BrowserTab, css }
import ../mill_lane { mill_lane, open_street, street_of }
import ../rules/samples { at, report }
import ../tuesday_yard { Story, tuesday_yard }

with test_tabs

fn verdict(tab: BrowserTab) -> List<Text> { tab.texts(css(".verdict > *")) }

fn open_story(story: Story, address: Str = "/promise") -> BrowserTab {
  open_street(tuesday_yard(story), address)
}

fn change_promise(tab: BrowserTab, field: Str, text: Str) {
  tab.click("Change the promise")
  tab.type(field, text)
  tab.click("Save the promise")
}

test "the comparison has the figures for the well-heard nights on each side" {
  tab = open_street(mill_lane(), "/promise")

  // That's 75 minutes in 117 hours, and then 10 in 108, which is 14.4% of the rate.
  expect verdict(tab) == [
    "The promise has been kept so far",
    "Noise in quiet hours is down 85%. The yard promised a cut of 50%.",
  ]
  expect tab.texts(css(".rate b")) == ["0.64", "0.09"]
  expect tab.texts(css(".period dd"))
    == ["13 of 14", "117 h", "1 h 15 min", "0 min", "12 of 14", "108 h", "10 min", "0 min"]
}

test "each week's bar and the promised level are drawn to one scale" {
  tab = open_street(mill_lane(), "/promise")
  expect tab.texts(css(".week")) == ["Feb 1", "Feb 8", "Feb 15", "Feb 22"]
  expect tab.texts(css(".value")) == ["0.7", "0.6", "0.2", "0.0"]
  expect [1, 2, 3, 4].map(n => tab.attribute(css(".weeks li:nth-child({n}) .bar"), "style") else "")
    == ["height: 100%;", "height: 75%;", "height: 25%;", "height: 0%;"]
  expect tab.count(css(".goal")) == 2
  expect tab.attribute(css("li:last-child .goal"), "style") == "bottom: 43.3%;"
}

test "changing the promise changes the verdict" {
  tab = open_street(mill_lane(), "/promise")
  change_promise(tab, "From the night of", "2027-02-23")
  expect verdict(tab) == [
    "It's too soon to say",
    "It takes 7 well-heard nights since the promise. The count for these dates is 5.",
  ]
  change_promise(tab, "From the night of", "2027-02-16")
  change_promise(tab, "What counts as keeping it", "No noise in quiet hours")
  expect verdict(tab) == [
    "The promise has not been kept",
    "The yard promised no noise in quiet hours. There has been 10 min since, on 1 night.",
  ]
  expect tab.texts(css("q")) == ["We'll halve it."]
}

test "a rise is called a rise" {
  var street = mill_lane()
  street.diary.add(report("Bo", at("2027-02-24 23:00"), 80))
  tab = open_street(street, "/promise")
  expect verdict(tab) == [
    "The promise has not been kept",
    "Noise in quiet hours is up 30%. The yard promised a cut of 50%.",
  ]
}

test "noise on a night that was hardly heard stops the promise being called kept" {
  var street = mill_lane()
  street.diary.add(report("Bo", at("2027-02-20 23:00"), 80))
  tab = open_street(street, "/promise")
  expect verdict(tab)[0] == "It's too close to call"
  expect tab.texts(css(".period dd"))[7] == "1 h 20 min"
}

test "a promise is recorded in an empty diary, needs its date, and can be removed" {
  tab = open_street(street_of([]), "/promise")
  tab.click("Record a promise")
  tab.type("From the night of", "")
  tab.click("Save the promise")
  expect verdict(tab).is_empty()
  tab.type("From the night of", "2027-02-01")
  tab.click("Save the promise")
  expect verdict(tab)[0] == "It's too soon to say"
  expect tab.texts(css(".rate b")) == ["Unknown", "Unknown"] and tab.texts(css(".value")) == ["?"]
  tab.click("Change the promise")
  tab.click("Remove it")
  expect tab.is_visible("Record a promise")
}

test "a verdict that has to wait says what it's waiting for" {
  var street = mill_lane()
  street.diary.add(report("Bo", at("2027-02-13 23:00"), 5))
  tab = open_street(street, "/promise")
  expect verdict(tab)[1]
    == "Saturday nights had noise before the promise, and none has been well heard since."
  change_promise(tab, "From the night of", "2027-02-04")
  expect verdict(tab)[1]
    == "It takes 7 well-heard nights from before the promise. The count for these dates is 3."
}

const unchanged: List<Text> = [
  "The promise has not been kept",
  "Noise in quiet hours hasn't changed. The yard promised a cut of 50%.",
]

test "missing three noisy Tuesdays is no improvement" {
  tab = open_story(Story { away: ["2027-02-09", "2027-02-16", "2027-02-23"] })
  expect verdict(tab) == unchanged
}

test "having fewer Tuesdays among the nights since is no improvement" {
  tab = open_story(Story { begins: "2027-02-02", promised: "2027-02-10" }, "/summary?to=2027-02-22")
  expect verdict(tab) == unchanged
}
