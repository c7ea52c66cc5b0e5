import test_tabs { css, open_tab }
import ./testing/reports { brief }
import ./visits { open_with, write }

with test_tabs

test "two groups that may overlap give a range, with a picture of each end" {
  set_time_limit(120s)
  tab = open_tab("/")
  expect tab.texts(css(".range")) == ["230–320"]
  expect tab.texts(css("figcaption"))
    == ["Fewest: 230, with 90 in both", "Most: 320, with none in both"]
  expect tab.texts(css("figure text")) == ["140", "90", "230", "90"]

  tab.type("First group", "children under five")
  expect tab.texts(css(".range")) == ["90–150"]
  tab.type("Second group", "adults")
  expect tab.texts(css("figcaption")) == ["In either: 250, with none in both"]
  expect not tab.is_visible("estimate")
}

test "the range is added to its own site, and only once" {
  set_time_limit(120s)
  tab = open_with("# North\n{brief}\n\n# South\n9 people.")
  tab.click("North")
  tab.double_click("Add to the report")
  added = "It follows that between 230 and 320 people were children or had no shelter."
  expect tab.value("Narrative") == "# North\n{brief}\n\n{added}\n\n# South\n9 people."
  expect tab.is_disabled("In the report")
}

test "people with households is refused without a size, and labeled an estimate with one" {
  set_time_limit(120s)
  text = "{brief} 30 households had no latrine."
  tab = open_with(text)
  tab.type("Second group", "households with no latrine")
  expect tab.has_text(css(".refusal"), "State one household size") and tab.count(css(".range")) == 0

  write(tab, "{text} Household size was 5.5.")
  expect tab.texts(css(".range")) == ["230–395"] and tab.is_visible("estimate")

  // The group that was picked is now gone.
  write(tab, brief)
  expect tab.texts(css(".range")) == ["230–320"]
}

test "the circles are drawn to scale" {
  set_time_limit(120s)
  tab = open_with("900 people. 400 were ill. 100 had fever.")
  drawn = ["cx", "r"].map(name => {
    value = tab.attribute(css("figure:last-of-type circle:last-of-type"), name) else ""
    (value.to_float() else 0.0).round()
  })

  expect drawn == [50.0, 25.0]
}
