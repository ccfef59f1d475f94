// The column beside the table.
import icons { Icon }
import widgets/tabs
import ../browse
import ../desk
import ../sidebar_state { Tab }
import ./hint_list { HintList }
import ./journal { Journal }
import ./worksheet { Worksheet }

pub view Sidebar() {
  <aside class="sidebar" class.raised={sidebar_state.is_raised} aria-label="Casework">
    <tabs.Tabs
      id="casework"
      aria-label="Casework"
      items={Tab.all}
      selected={sidebar_state.tab}
      on.select={sidebar_state.open(value)}
    >
      // The tab that's already selected sends no `on.select`, but should still raise the drawer.
      view label(tab) {
        <span class="tab-label" role="presentation" on.click={sidebar_state.open(tab)}>
          {label_of(tab)}
        </span>
      }
    </tabs.Tabs>
    <button
      class="ghost icon drawer-handle"
      aria-label={if sidebar_state.is_raised { "Back to the table" } else { "Open the drawer" }}
      on.click={sidebar_state.set_raised(not sidebar_state.is_raised)}
    >
      if sidebar_state.is_raised {
        <Icon name={icons.chevron_down}/>
      } else {
        <Icon name={icons.chevron_up}/>
      }
    </button>
    <tabs.Panel id="casework">
      <div id="sidebar-content" tabindex="-1" key={sidebar_state.tab}>
        match sidebar_state.tab {
          :hints => <HintList/>
          :precinct => if browse.current_row is some(row) {
            <Worksheet row={row}/>
          } else {
            <p class="standfirst">"Click a precinct to see its sums and its poll workers' log."</p>
          }
          :journal => <Journal/>
        }
      </div>
    </tabs.Panel>
  </aside>
}

fn label_of(tab: Tab) -> Text {
  match tab {
    :hints => "Hints ({desk.open_hints.size})"
    :precinct => "Precinct"
    :journal => "Journal ({desk.stack.standing.size})"
  }
}
