// Reading and filling in a walk's page.
import test_tabs { BrowserTab, css }

pub fn figures(tab: BrowserTab) -> List<Text> { tab.texts(css(".stats dd")) }

pub fn type_stamp(tab: BrowserTab, town: Str) {
  tab.type("Town", town)
  tab.click("Add stamp")
}

pub fn undo_removal(tab: BrowserTab, town: Str) {
  tab.click(css(".toast:nth-child({toast_number(tab, town)}) button", text: "Undo"))
}

fn toast_number(tab: BrowserTab, town: Str) -> Int {
  1 + (tab.texts(css(".toast")).find_where(text => text.contains(town)) else panic("no toast"))
}
