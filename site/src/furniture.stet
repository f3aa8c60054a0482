// Pictures of the shelters and feeders, which hang on cords from the tank's rim.
import ./keyboard
import ./layout { Piece, feeder_names, radius, shelter_names }
import ./point { Point }
import ./scenery { scatter }

// A piece in its place. The arrow keys move it while it has the focus, which no click gives it.
pub view Hanging(piece: Piece, place: Point, children: view()) {
  <g
    class="piece"
    transform="translate({place.x.to_fixed(0)} {place.y.to_fixed(0)})"
    tabindex="0"
    role="application"
    aria-label={piece.title()}
    aria-description="The arrow keys move it."
    on.mousedown={event.prevent_default()}
    on.keydown={keyboard.nudge(piece, event)}
  >
    children()
    <circle class="focus-ring" r={radius + 5.0}/>
  </g>
}

// A shelter is a clay pipe, seen from its end, with leaves growing along its top.
pub view Shelter(index: Int, place: Point) {
  <g class="shelter shelter-{index}">
    <line class="cord" y1={-place.y} y2={-radius}/>
    for leaf in 0..17 {
      turn = F64(leaf - 8) * 8.5 + 6.0 * scatter(leaf, index)
      length = 12.0 + 18.0 * scatter(leaf, index + 20)
      <path
        class="leaf"
        class.shaded={leaf % 2 == 0}
        transform="rotate({turn}) translate(0 {-radius}) rotate({40.0 * scatter(leaf, 30) - 20.0})"
        d="M 0 2 q -9 {-length / 2.0} 0 {-length} q 9 {length / 2.0} 0 {length}"
      />
    }
    <circle class="hollow" r={radius - 4.0}/>
    <circle class="depth" r={radius - 22.0} cx="5" cy="4"/>
    <circle class="wall" r={radius - 4.0}/>
    <circle class="grain" r={radius - 4.0}/>
    <text class="tag" y={radius + 20.0}>{shelter_names[index]}</text>
  </g>
}

// A feeder is a mesh cone, which sheds crumbs at night.
pub view Feeder(index: Int, place: Point, is_serving: Bool) {
  <g class="feeder" class.serving={is_serving}>
    <line class="cord" y1={-place.y} y2="-20"/>
    <circle class="table" r={radius - 4.0}/>
    <circle class="lamp" r="34"/>
    <path
      class="cone"
      d="M -16 -18 H 16 L 3 16 H -3 Z M -12 -8 H 12 M -8 3 H 8 M -6 -18 L -1 16 M 6 -18 L 1 16"
    />
    <rect class="collar" x="-19" y="-23" width="38" height="6" rx="3"/>
    for crumb in 0..7 {
      <circle
        class="crumb"
        cx={24.0 * scatter(crumb, index + 40) - 12.0}
        cy="14"
        r="1.8"
        style.animation-delay="{-0.4 * F64(crumb)}s"
      />
    }
  </g>
}

// A feeder's name hangs just under its cone, inside the ring of diners.
pub fn name_place(feeder: Point) -> Point { feeder + Point { y: 38.0 } }

// This is drawn apart from its feeder, so that it can lie over the fish.
pub view FeederName(index: Int, place: Point) {
  <text class="tag over" x={name_place(place).x} y={name_place(place).y}>
    {feeder_names[index]}
  </text>
}
