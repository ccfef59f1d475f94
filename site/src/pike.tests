// Files of returns that the tests share.
import test_tabs { BrowserTab, open_tab }
import ./clerk { begin_canvass }

pub const pike_csv = """
  Precinct,Polling place,Ballot style,Scanner,Issued,Scanned,Spoiled,Provisional,Unused,Check-ins,Votes for mayor,Log
  9,Town Hall,A,1,"1,000",612,5,3,392,603,377,
  10,town hall,A,2,800,488,4,0,296,500,281,"Scanner down, noon to one"
  007,Mill School,B,3,600,354,2,1,252,346,173,
  Ward 3-A,Mill School,B,3,500,,,,,,,

  """

pub const heading_row = "Precinct,Polling place,Ballot style,Scanner,Issued,Scanned,Spoiled,Provisional,Unused,Check-ins\n"

// P1 and on, four to a hall. Every tenth is 1 over.
pub fn numbered_csv(count: Int) -> Text {
  var text: Text = heading_row
  for number in 1..=count {
    scanned = if number % 10 == 0 { 601 } else { 600 }
    text.add("P{number},Hall {number.ceil_div(4)},A,{number},1000,{scanned},5,5,390,605\n")
  }

  text
}

pub fn open_pike() -> BrowserTab {
  tab = open_tab("/")
  begin_canvass(tab, "Pike County", pike_csv)
  tab
}
