import widgets/tabs
import ./inspector { Inspector }
import ./pinning
import ./settings { Settings }
import ./shelf { Shelf }

table Tab    | label: Str {
  formations | "Formations"
  motion     | "Motion"
}

pub view Sidebar() {
  var open = Tab.formations

  task show_selected_pin {
    restart on pinning.times_selected

    @open = :formations
  }

  <aside class="sidebar">
    <tabs.Tabs
      id="tools"
      aria-label="Tools"
      items={Tab.all}
      selected={@open}
      on.select={@open = value}
    >
      view label(tab) { {tab.label} }
    </tabs.Tabs>
    <tabs.Panel id="tools">
      match @open {
        :formations => {
          <Shelf/>
          <Inspector/>
        }
        :motion => <Settings/>
      }
    </tabs.Panel>
  </aside>
}
