// Reads the page back.
import test_tabs { BrowserTab, css }

pub fn figures(tab: BrowserTab) -> List<Text> { tab.texts(css(".reading strong")) }

pub fn warns_of(tab: BrowserTab, people: Int) -> Bool {
  tab.is_visible("About to need everything again ({people})")
}

pub fn plan_names(tab: BrowserTab) -> List<Text> { tab.texts(css(".plan h3")) }

pub fn steps_of(tab: BrowserTab, plan: Str) -> List<Text> {
  tab.texts(css("[aria-label='The plan {plan}'] li"))
}

pub fn booked_steps(tab: BrowserTab) -> List<Text> {
  tab.texts(css("[aria-label='Booked steps'] li"))
}
