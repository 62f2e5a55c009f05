import test_tabs { css, open_tab }
import ../page_steps { form_errors, open_street }
import ../rules/samples { street_of }

with test_tabs

test "starting a diary needs a name and sensible hours, and leaves the example behind" {
  tab = open_tab("/")
  tab.click("Start your own diary")
  tab.click("Save")
  expect tab.is_visible("Give the street or the building a name.")
  tab.type("Street or building", "Mill Lane")
  tab.type("Until", "19:00")
  tab.click("Save")
  expect tab.has_text(css("form [role=alert]"), "can't run through noon")
  tab.type("Until", "06:00")
  tab.click("Save")
  expect tab.texts(css("h1")) == ["Mill Lane"] and tab.count(css(".night, .example, form")) == 0
  tab.click("I was home")
  expect tab.value("Until") == "06:00"
}

test "an error goes as soon as something is typed, and the form reopens with what was saved" {
  tab = open_street(street_of([]), "/share")
  tab.click("Change the name or the hours")
  tab.type("Street or building", "")
  tab.type("Until", "19:00")
  tab.click("Save")
  expect form_errors(tab) == ["Give the street or the building a name."]
  expect not tab.is_focused(css("form [role=alert]"))
  tab.type("Street or building", "Dock Road")
  expect form_errors(tab).is_empty()
  tab.click("Save")
  expect form_errors(tab)
    == ["Quiet hours need a start and a later end, and can't run through noon."]
  tab.press("escape")
  tab.click("Change the name or the hours")
  expect form_errors(tab).is_empty()
  expect ["Street or building", "Quiet hours from", "Until"].map(field => tab.value(field))
    == ["Mill Lane", "22:00", "07:00"]
}
