import widgets/tabs
import ./blocking { Blocking }
import ./departures { Departures }
import ./verdict { Verdict }

table Tab  | label: Str {
  order    | "Order"
  blocking | "Who blocks whom"
}

pub view Sidebar() {
  var tab = Tab.order

  <aside>
    <Verdict/>
    <tabs.Tabs
      id="panel"
      class="tabs"
      aria-label="Panel"
      items={Tab.all}
      selected={@tab}
      on.select={@tab = value}
    >
      view label(item) { {item.label} }
    </tabs.Tabs>
    <tabs.Panel id="panel" class="content">
      match @tab {
        :order => <Departures/>
        :blocking => <Blocking/>
      }
    </tabs.Panel>
  </aside>
}
