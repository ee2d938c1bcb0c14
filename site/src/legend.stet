// The key under a drawing.
import ../../share/system { Kind, System }
import ./symbols { Bowtie, Shape }

pub view Legend(system: System, shows_pressure: Bool) {
  <figcaption class="legend">
    for kind in Kind.all if kind != :plain and not system.ids_of(kind).is_empty() {
      <span><KindIcon kind={kind}/>{kind.label}</span>
    }
    <span><Swatch><Bowtie/></Swatch>"Open valve"</span>
    <span><Swatch><g class="closed"><Bowtie/></g></Swatch>"Closed valve"</span>
    if shows_pressure {
      <span><Swatch><Line state="live"/></Swatch>"Under pressure"</span>
      <span><Swatch><Line state="dead"/></Swatch>"No pressure"</span>
      <span><Swatch><g class="traced"><Line state="live"/></g></Swatch>"Route to the pump"</span>
    }
  </figcaption>
}

pub view KindIcon(kind: Kind) {
  <svg class="swatch" viewBox="-27 -27 54 54" aria-hidden="true">
    <g class="junction kind-{kind.name}"><Shape kind={kind}/></g>
  </svg>
}

pub view Swatch(children: view()) {
  <svg class="swatch" viewBox="-19 -19 38 38" aria-hidden="true">children()</svg>
}

view Line(state: Literal) {
  <g class="pipe {state}"><polyline class="bore" points="-19,0 19,0"/></g>
}
