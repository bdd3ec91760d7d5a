import widgets/tabs
import ../rules/plan { Leg }
import ../state/document
import ../state/selection { Tab }
import ./blocking { Blocking }
import ./bus_list { BusList }
import ./details { Details }
import ./verdict { Verdict }

pub view Sidebar() {
  <aside>
    if document.arrivals is not none {
      <div class="segmented legs" role="group" aria-label="Show">
        for leg in Leg.all {
          <button aria-pressed={document.leg == leg} on.click={selection.show_leg(leg)}>
            {leg.label}
          </button>
        }
      </div>
    }
    <Verdict/>
    <tabs.Tabs
      id="panel"
      class="tabs"
      aria-label="Panel"
      items={Tab.all}
      selected={selection.tab}
      on.select={selection.show(value)}
    >
      view label(item) { {item.label} }
    </tabs.Tabs>
    <tabs.Panel key={selection.tab} id="panel" class="content">
      match selection.tab {
        :order => <BusList/>
        :blocking => <Blocking/>
        :details => <Details/>
      }
    </tabs.Panel>
  </aside>
}
