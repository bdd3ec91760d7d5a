import widgets/tabs
import ../state/selection { Tab }
import ./blocking { Blocking }
import ./departures { Departures }
import ./details { Details }
import ./verdict { Verdict }

pub view Sidebar() {
  <aside>
    <Verdict/>
    <tabs.Tabs
      id="panel"
      class="tabs"
      aria-label="Panel"
      items={Tab.all}
      selected={selection.tab}
      on.select={selection.show(value)}
    >
      view label(item) { {item.label} }
    </tabs.Tabs>
    <tabs.Panel key={selection.tab} id="panel" class="content">
      match selection.tab {
        :order => <Departures/>
        :blocking => <Blocking/>
        :details => <Details/>
      }
    </tabs.Panel>
  </aside>
}
