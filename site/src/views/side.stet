// The column beside the table.
import widgets/tabs
import ../desk
import ../sidebar { Tab }
import ./hint_list { HintList }
import ./worksheet { Worksheet }
import ../browse
import ./journal { Journal }

pub view Sidebar() {
  <aside class="sidebar" aria-label="Casework">
    <tabs.Tabs
      id="casework"
      aria-label="Casework"
      items={Tab.all}
      selected={sidebar.tab}
      on.select={sidebar.open(value)}
    >
      view label(tab) { {label_of(tab)} }
    </tabs.Tabs>
    <tabs.Panel id="casework">
      <div id="sidebar-content" tabindex="-1" key={sidebar.tab}>
        match sidebar.tab {
          :hints => <HintList/>
          :precinct => if browse.current_row is some(row) {
            <Worksheet row={row}/>
          } else {
            <p class="standfirst">"Click a precinct to see its sums and its poll workers' log."</p>
          }
          :journal => <Journal/>
        }
      </div>
    </tabs.Panel>
  </aside>
}

fn label_of(tab: Tab) -> Text {
  match tab {
    :hints => "Hints ({desk.open_hints.size})"
    :precinct => "Precinct"
    :journal => "Journal ({desk.books.entries.size})"
  }
}
