// Working the parts of the page that several scenes use.
import test_tabs { BrowserTab, css, open_tab, role }
import ./office { Team }
import ./visits { code_of }

// Chooses an option in a combobox.
pub fn pick(tab: BrowserTab, field: Str, option: Str) {
  tab.type(field, option)
  tab.click(role(:option, option))
  tab.press("tab")
}

// All that a slip tells the applicant, apart from the places' directions.
pub fn slip_lines(tab: BrowserTab) -> List<Text> {
  tab.texts(css(".take-along, .stop h3, .from-home h3, .step h4, .step p"))
}

pub fn draft_lines(team: Team, number: Int) -> List<Text> {
  slip_lines(team.clerk.open_tab("/files/{number}"))
}

// Finds the field and the button by their place, since the page may be in Nepali.
pub fn type_code(tab: BrowserTab, code: Str) {
  tab.type(css("input"), code)
  tab.click(css("form button"))
}

// The page on which the applicant has typed their code.
pub fn tracked(team: Team, number: Int, address: Str = "/track") -> BrowserTab {
  tab = open_tab(address, browser: "phone")
  type_code(tab, code_of(team.clerk, number))
  tab
}
