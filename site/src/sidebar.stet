// Which of the sidebar's tabs is showing.
pub type Tab = hints | precinct | journal

pub var tab = Tab.hints

pub fn open(choice: Tab) { @tab = choice }
