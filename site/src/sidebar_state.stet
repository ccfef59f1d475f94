// Which of the sidebar's tabs is showing, and whether its drawer is raised.
pub type Tab = hints | precinct | journal

pub var tab = Tab.hints

// In a narrow window the sidebar is a drawer, which covers the table while it's raised.
pub var is_raised = false

pub fn turn_to(choice: Tab) { @tab = choice }

pub fn open(choice: Tab) {
  @tab = choice
  @is_raised = true
}

pub fn set_raised(is_wanted: Bool) { @is_raised = is_wanted }
