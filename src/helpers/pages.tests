// Reading and filling in a walk's page.
import test_tabs { BrowserTab, css }

pub fn figures(tab: BrowserTab) -> List<Text> { tab.texts(css(".stats dd")) }

pub fn type_stamp(tab: BrowserTab, town: Str) {
  tab.type("Town", town)
  tab.click("Add stamp")
}
