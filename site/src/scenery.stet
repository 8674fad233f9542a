// Draws a town's houses, trees and ducks, from above.
import ./landscape
import ./town { Town }

const roofs: List<Literal> = ["#dd8f73", "#c7a58a", "#93a7b8", "#e0b27c", "#bf8b8b"]
const leaves: List<Literal> = ["#6fb268", "#82bf6b", "#5ea46b"]
const petals: List<Literal> = ["#fff", "#fff1a8", "#ffd3e0"]

pub view Scenery(town: Town, seed: Int? = none) {
  for index, feature in landscape.features(town, seed: seed) key index {
    variety = feature.variety
    <g class={feature.kind.name} transform="translate({feature.point.svg()})">
      match feature.kind {
        :house => <House variety={variety}/>
        :tree => <Tree variety={variety}/>
        :flowers => <path stroke={petals[variety % petals.size]} d="M-4 -2h0M3 -4h0M1 3h0"/>
        :wave => <path d="M-12 0q3 -4 6 0t6 0t6 0t6 0"/>
        :duck => <Duck variety={variety}/>
      }
    </g>
  }
}

view House(variety: Int) {
  turned = "rotate({variety % 4 * 90})"

  <rect
    class="shadow"
    x="-20"
    y="-15"
    width="40"
    height="30"
    rx="3"
    transform="translate(2.5 3) {turned}"
  />
  <g transform={turned}>
    <rect x="-7" y="12" width="14" height="9" rx="1.5" fill={roofs[variety % roofs.size]}/>
    <rect x="-20" y="-15" width="40" height="30" rx="2" fill={roofs[variety % roofs.size]}/>
    <path class="shade" d="M-20 15l11 -15h18l11 15z"/>
    <path class="light" d="M-20 -15l11 15h18l11 -15z"/>
    <rect class="chimney" x="5" y="-11" width="6" height="6" rx="1"/>
  </g>
}

view Tree(variety: Int) {
  size = 11.0 + F64(variety) / 3.0

  <circle class="shadow" cx="2.5" cy="3" r={size}/>
  <circle r={size} fill={leaves[variety % leaves.size]}/>
  <circle class="light" cx="-3" cy="-3" r={size * 0.55}/>
}

view Duck(variety: Int) {
  <g transform="rotate({variety * 30})">
    <path class="wake" d="M-4 8l-4 7M4 8l4 7"/>
    <path class="beak" d="M-2 -9l2 -4l2 4z"/>
    <path class="feathers" d="M0 -5c7 0 6 9 0 14c-6 -5 -7 -14 0 -14z"/>
    <circle class="feathers" cy="-6" r="3.4"/>
  </g>
}
