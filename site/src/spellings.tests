// One neighbor is one witness, however their name was typed.
import json
import test_tabs { css }
import ./mill_lane { open_street, street_of }
import ./rules/samples { at, report }
import ./rules/street { Street }

with test_tabs

fn three_mornings() -> Street {
  street_of([
    report("Pat O'Neil", at("2027-02-03 05:00"), 60),
    report("Pat O’Neil", at("2027-02-03 05:00"), 60),
    report("Ana Lee", at("2027-02-10 05:00"), 60),
    report("Ana  Lee", at("2027-02-10 05:00"), 60),
    report("Ana Lee", at("2027-02-17 05:00"), 60),
    report("AnaLee", at("2027-02-17 05:00"), 60),
  ])
}

test "a curly apostrophe or a doubled space makes no second witness, but a missing space does" {
  tab = open_street(three_mornings(), "/summary?hide_names=true")
  expect tab.texts(css(".facts")).map(text => text.cut_text("heard by ").1?.cut('.').0 else "")
    == ["1 neighbor", "1 neighbor", "2 neighbors"]
  expect tab.texts(css(".totals dd"))[..4]
    == ["3 h", "on 3 nights", "3", "from 6 reports, at any hour"]
  expect tab.texts(css(".key li"))
    == ["Neighbor 1: Pat O'Neil", "Neighbor 2: Ana Lee", "Neighbor 3: AnaLee"]
  expect tab.texts(css(".avatar")) == ["1", "1", "2", "2", "2", "3"]

  tab.visit("/nights/2027-02-02")
  expect tab.texts(css(".lanes .name")) == ["Pat O'Neil"]
  expect tab.texts(css(".source b")) == ["Pat O'Neil", "Pat O’Neil"]

  tab.click("Share")
  tab.click("Download the diary")
  expect json.decode<Street>(tab.downloads()[0].text()) == three_mornings()
}
