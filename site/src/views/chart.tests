import test_tabs { css }
import ../rules/helpers { adult, girl }
import ./page_steps { open_with, rooms, slide_to }

with test_tabs

test "the bars are drawn to scale" {
  tab = open_with([adult("Ana"), girl("Bea", 2), girl("Ada", 12)], "answer")
  expect tab.texts(css(".bar")) == ["2", "3", "2", "3"]
  expect tab.texts(css(".years span")) == ["2028", "2029", "2030", "2031", "2032", "2033"]

  // The periods have 122, 731, 1,096 and 366 days, and 2028 begins after 306.
  expect tab.attribute(css(".bar:nth-child(1)"), "style") == "width: 5.27%; height: 66.67%;"
  expect tab.attribute(css(".bar:nth-child(2)"), "style") == "width: 31.58%; height: 100%;"
  expect tab.attribute(css(".years span", text: "2028"), "style") == "left: 13.22%;"
}

test "the slider changes the house on the birthday, and not on its eve" {
  tab = open_with([adult("Ana"), girl("Bea", 2), girl("Ada", 12)], "answer")
  slide_to(tab, "2027-06-30")
  expect tab.is_visible("2 bedrooms on June 30, 2027")
  expect rooms(tab) == ["Ana (35)", "Ada (12) and Bea (2)"]
  slide_to(tab, "2027-07-01")
  expect tab.is_visible("3 bedrooms on July 1, 2027") and tab.texts(css(".bar.current")) == ["3"]
  expect rooms(tab) == ["Ana (36)", "Ada (13)", "Bea (3)"]
  tab.click("Back to today")
  expect tab.value("Slide to look ahead") == "0"
}
