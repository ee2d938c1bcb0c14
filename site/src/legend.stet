// The key under a drawing.
import ../../share/bleeding { Pressure }
import ../../share/system { Kind, System }
import ./findings { Findings }
import ./symbols { Bowtie, PressureMark, Shape }

pub view Legend(system: System, findings: Findings?) {
  <figcaption class="legend">
    for kind in Kind.all if kind != :plain and not system.ids_of(kind).is_empty() {
      <span><KindIcon kind={kind}/>{kind.label}</span>
    }
    <span><Swatch><Bowtie/></Swatch>"Open valve"</span>
    <span><Swatch><g class="closed"><Bowtie/></g></Swatch>"Closed valve"</span>
    if findings is some(found) {
      if found.standard == :single_block {
        <span><Swatch><Line state="live"/></Swatch>"Under pressure"</span>
        <span><Swatch><Line state="dead"/></Swatch>"No pressure"</span>
      } else {
        for pressure in Pressure.all {
          <span>
            <Swatch><PressureMark pressure={pressure}/></Swatch>
            <Swatch><Line state={pressure.name}/></Swatch>
            {pressure.label}
          </span>
        }
      }
      <span><Swatch><g class="traced"><Line state="live"/></g></Swatch>"Route to the pump"</span>
      if found.outcome is :live_bleed | :single_barrier | :not_bled {
        <span>
          <Swatch><g class="at-fault"><circle class="target" r="16"/></g></Swatch>
          "Cause of this result"
        </span>
      }
    }
  </figcaption>
}

pub view KindIcon(kind: Kind) {
  <svg class="swatch" viewBox="-27 -27 54 54" aria-hidden="true">
    <g class="junction kind-{kind.name}"><Shape kind={kind}/></g>
  </svg>
}

pub view Swatch(children: view()) {
  <svg class="swatch" viewBox="-19 -19 38 38" aria-hidden="true">children()</svg>
}

view Line(state: Literal) {
  <g class="pipe {state}">
    if state == "shut_in" { <polyline class="casing" points="-19,0 19,0"/> }
    <polyline class="bore" points="-19,0 19,0"/>
  </g>
}
