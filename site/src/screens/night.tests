import test_tabs { css }
import ../mill_lane { mill_lane }
import ../page_steps { add_stay, open_street }
import ../rules/samples { at, report }

with test_tabs

test "a night shows its episode, and the reports behind it" {
  tab = open_street(mill_lane(), "/")
  tab.click(css(".night .date", text: "Tue, Feb 2"))
  expect tab.texts(css("h1")) == ["Night of Tuesday, February 2, 2027"]
  expect tab.texts(css(".finding"))
    == ["There was 40 min of noise in quiet hours. Someone was listening for 9 h of the 9 h."]
  expect tab.texts(css(".episode h3")) == ["Wed, Feb 3, 2027, 5:00 AM to 5:40 AM"]
  expect tab.texts(css(".episode .badge")) == ["40 min in quiet hours"]
  expect tab.texts(css(".facts")) == [
    "Engine running and Reversing alarm for 40 min, heard by 2 neighbors. The reports add up to 1 h, but each minute counts once.",
  ]
  expect tab.texts(css(".source"))
    == ["Ana · 5:00 AM to 5:30 AM · Engine running", "Bo · 5:10 AM to 5:40 AM · Reversing alarm"]
  expect tab.texts(css(".entered"))
    == ["Entered Wed, Feb 3, 2027, 5:30 AM", "Entered Wed, Feb 3, 2027, 5:40 AM"]
  expect tab.attribute(css(".report:last-child .share i"), "style")
    == "margin-left: 25%; width: 75%;"
}

test "each neighbor's lane has only what they heard" {
  tab = open_street(mill_lane(), "/nights/2027-02-02")
  expect tab.texts(css(".lanes .name")) == ["Ana", "Bo"]
  expect tab.attribute(css(".lanes > :nth-child(6) .is-listening"), "style")
    == "left: 71.53%; width: 2.08%;"
  expect tab.attribute(css(".together .is-noise"), "style") == "left: 70.83%; width: 2.78%;"
}

test "a night says why it isn't counted as quiet" {
  tab = open_street(mill_lane(), "/nights/2027-02-27")
  expect tab.texts(css(".finding")) == [
    "Someone was listening for 3 h of the 9 h of quiet hours, which is too little to call the night quiet.",
  ]
  tab.click("Night before")
  expect tab.texts(css(".episode .badge")) == ["Outside quiet hours"]
  tab.visit("/nights/2027-02-20")
  expect tab.texts(css(".finding"))
    == ["Nobody was listening in quiet hours, so this night doesn't count as quiet."]
}

test "a gap can be filled from its own night" {
  tab = open_street(mill_lane(), "/nights/2027-02-20")
  tab.click("I was home")
  add_stay(tab, "Di")
  expect tab.texts(css(".finding"))
    == ["The quiet hours were quiet. Someone was listening for 9 h of the 9 h."]
}

test "any date in the address is an empty night, and anything else is no page" {
  tab = open_street(mill_lane(), "/nights/{each("0000-01-01", "9999-12-31")}")
  expect tab.is_visible("Nobody reported any noise.")
  tab.visit("/nights/soon")
  expect tab.texts(css("h1")) == ["There's no such page"]
}

test "a withdrawn report gives no lane, and a second report gives no second witness" {
  var street = mill_lane()
  street.diary.add(report("Ana", at("2027-02-24 03:00"), 5))
  street.diary.add(report("ana", at("2027-02-24 03:05"), 5))
  tab = open_street(street, "/nights/2027-02-23")
  expect tab.texts(css(".lanes .name")) == ["Ana"]
  expect tab.texts(css(".facts")) == ["Engine running for 10 min, heard by 1 neighbor."]
}
