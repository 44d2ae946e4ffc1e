// What the page tests do again and again. Their clock starts on March 1, 2027.
import test_tabs { BrowserTab }

pub fn add_person(tab: BrowserTab, name: Str, born: Str, gender: Str = "") {
  tab.click("Add a person")
  tab.type("Name", name)
  tab.type("Date of birth", born)
  if gender != "" { tab.click(gender) }
  tab.click("Save")
}
