// The answer, in a line or two.
import icons { Icon }
import ../state/document
import ../words

const not_all_in = "The buses can't all get in"

pub view Verdict() {
  (layout, findings) = (document.layout, document.findings)
  is_arrival = findings.leg == :arrival

  <div class="verdict" role="status">
    match findings.verdict {
      :order(turns) if turns.is_empty() => <Summary
        tone="waiting"
        icon={icons.bus_front}
        title="No buses yet"
      >
        <p>"Draw a driveway, mark its exit, and place a bus."</p>
      </Summary>
      :order(turns) => {
        free = findings.buses_that_are(:free).size
        warned = findings.trips.count(it => not it.hazards.is_empty())
        <Summary
          tone="free"
          icon={icons.check}
          title={if is_arrival { "Every bus can get in" } else { "Every bus can get out" }}
        >
          <p>
            "{free} of {turns.size} can {if is_arrival { "come any time" } else { "leave without waiting" }}."
          </p>
          if warned > 0 {
            (one, many) = if is_arrival {
              ("way in has", "ways in have")
            } else {
              ("path has", "paths have")
            }
            <p class="warning">"{warned.with_noun(one, many)} a warning."</p>
          }
        </Summary>
      }
      :circles(named) => <Summary
        tone="in_circle"
        icon={icons.refresh_cw}
        title={if is_arrival { not_all_in } else { "Gridlock: there's no order" }}
      >
        for i, members in named key i { <p>{words.circle(layout, findings, members)}</p> }
        <p class="muted">
          "Move a bay or change a {words.path(findings.leg)} to break the circle."
        </p>
      </Summary>
      :unfinished => <Summary
        tone="refused"
        icon={icons.route}
        title={if is_arrival { not_all_in } else { "No order yet" }}
      >
        <p>"There's {words.missing_paths(layout, findings)}."</p>
      </Summary>
    }
  </div>
  if not is_arrival
      and document.arrivals is some(arrivals)
      and words.why_not_all_in(layout, arrivals) is some(why) {
    <p class="shut-out" role="status"><strong>"{not_all_in}."</strong>" {why}"</p>
  }
}

view Summary(tone: Str, icon: icons.Drawing, title: Str, children: view()) {
  <span class="sign" data-standing={tone}><Icon name={icon}/></span>
  <div><h2>{title}</h2>children()</div>
}
