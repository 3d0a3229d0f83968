// Steps that several screens' tests share.
import test_tabs { BrowserTab, css }

// The tab has to be on the records screen.
pub fn open_docket(tab: BrowserTab, rows: Str) {
  text = "Number,Title,Client,Kind,Status,Filed,Earlier,Deadlines\n{rows}"
  tab.add_file("mine.csv", "text/csv", text.bytes)
  tab.type(css("input[type=file]"), "mine.csv")
}
