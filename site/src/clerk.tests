// What the page tests share.
import test_tabs { BrowserTab, css }

pub fn standings(tab: BrowserTab) -> List<Text> { tab.texts(css("#exhibit .standing")) }

pub fn history(tab: BrowserTab) -> List<Text> { tab.texts(css(".history li:not(.void) .said")) }
