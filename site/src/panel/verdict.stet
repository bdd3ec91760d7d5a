// The answer, in a line or two.
import icons { Icon }
import ../state/document
import ../words

pub view Verdict() {
  (layout, findings) = (document.layout, document.findings)

  <div class="verdict" role="status">
    match findings.verdict {
      :order(turns) if turns.is_empty() => <Summary
        tone="waiting"
        icon={icons.bus_front}
        title="No buses yet"
      >
        <p>"Draw a driveway, mark its exit, and place a bus."</p>
      </Summary>
      :order(turns) => {
        free = findings.buses_that_are(:free).size
        warned = findings.trips.count(it => not it.hazards.is_empty())
        <Summary tone="free" icon={icons.check} title="Every bus can get out">
          <p>"{free} of {turns.size} can leave without waiting."</p>
          if warned > 0 {
            <p class="warning">"{warned.with_noun("path has", "paths have")} a warning."</p>
          }
        </Summary>
      }
      :circles(named) => <Summary
        tone="in_circle"
        icon={icons.refresh_cw}
        title="Gridlock: there's no order"
      >
        for i, members in named key i { <p>{words.circle(layout, findings, members)}</p> }
        <p class="muted">"Move a bay or change a path to break the circle."</p>
      </Summary>
      :unfinished => <Summary tone="refused" icon={icons.route} title="No order yet">
        <p>"There's no accepted path for {words.refused_buses(layout, findings)}."</p>
      </Summary>
    }
  </div>
}

view Summary(tone: Str, icon: icons.Drawing, title: Str, children: view()) {
  <span class="sign" data-standing={tone}><Icon name={icon}/></span>
  <div><h2>{title}</h2>children()</div>
}
