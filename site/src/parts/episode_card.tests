import test_tabs { css }
import ../mill_lane { open_street, street_of }
import ../rules/samples { at, report }

with test_tabs

test "a noise that began before dawn isn't said to be outside quiet hours once it's past noon" {
  street = street_of([report("Bo", at("2027-02-03 05:00"), 480)])
  expect open_street(street, "/summary?from=2027-02-03").texts(css(".episode .badge"))
    == ["2 h in quiet hours, none of it on these dates"]
  expect open_street(street, "/nights/2027-02-03").texts(css(".episode .badge"))
    == ["2 h in quiet hours, none of it on this night"]
}
