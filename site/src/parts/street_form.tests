import test_tabs { css, open_tab }

with test_tabs

test "starting a diary needs a name and sensible hours, and leaves the example behind" {
  tab = open_tab("/")
  tab.click("Start your own diary")
  tab.click("Save")
  expect tab.is_visible("Give the street or the building a name.")
  tab.type("Street or building", "Mill Lane")
  tab.type("Until", "19:00")
  tab.click("Save")
  expect tab.has_text(css("form [role=alert]"), "can't run through noon")
  tab.type("Until", "06:00")
  tab.click("Save")
  expect tab.texts(css("h1")) == ["Mill Lane"] and tab.count(css(".night, .example, form")) == 0
  tab.click("I was home")
  expect tab.value("Until") == "06:00"
}
