// Steps that the page tests share.
import test_tabs { BrowserTab, css, wait }

pub fn choose(tab: BrowserTab, title: Str) { tab.click(css("button strong", text: title)) }

pub fn shake(tab: BrowserTab, name: Str) { tab.click("Shake hands with {name}") }

pub fn walk(tab: BrowserTab, place: Str) {
  choose(tab, "Walk to the {place}")
  wait(1s)
}

pub fn stay(tab: BrowserTab, hours: Int) {
  for _ in 0..hours {
    tab.click(css(".destination.here"))
    wait(1s)
  }
}
