// A glass knifefish. It has no tail fin, and swims by rippling the one long fin along its belly.
import browser
import ./body { Body }
import ./color { hue_of }
import ./fish { Fish }

const outline =
  "M 44 1 C 41 -8 28 -12 12 -11 C -10 -10 -34 -4 -58 -1 C -34 2 -8 9 14 10 C 29 11 41 8 44 1 Z"

const heart = "M 0 -4 c -10 -7 -5 -14 0 -9 c 5 -5 10 2 0 9 Z"

pub view FishPicture(fish: Fish, seconds: F64, is_courting: Bool, is_murky: Bool) {
  <g
    class="fish"
    data-fish={fish.id}
    class.pitched={not is_murky}
    style.--hue={if is_murky { none } else { hue_of(fish.voice.sounding()) }}
    transform="translate({fish.body.place.x.to_fixed(1)} {fish.body.place.y.to_fixed(1)})"
  >
    <title>{fish.name()}</title>
    <radialGradient id="glow-{fish.id}">
      <stop offset="0.2" stop-opacity="0.34"/>
      <stop offset="1" stop-opacity="0"/>
    </radialGradient>
    <g transform={posture(fish.body, if fish.is_fry { 0.6 } else { 1.0 })}>
      <ellipse class="glow" rx="74" ry="38" fill="url(#glow-{fish.id})"/>
      <path class="fin" d={fin(seconds + F64(fish.id))}/>
      <path class="flesh" d={outline}/>
      <path class="spine" d="M 26 -2 Q -10 -4 -56 -1"/>
      <path class="gill" d="M 27 -6 q -5 6 0 12"/>
      <circle class="eye" cx="35" cy="-2" r="2.2"/>
    </g>
    if is_courting {
      <path class="heart" class.chirping={fish.voice.is_chirping} d={heart}/>
    }
  </g>
}

// The id of the fish whose picture an event fell on, if any.
pub fn touched_by(event: PointerEvent) -> Int? {
  target = try browser.event_of(event.handle)?.target?.as<Element>()
  target.closest("[data-fish]")?.get_attribute("data-fish")?.to_int()
}

// The fish is drawn facing right. It narrows as it turns round, and tilts without turning over.
fn posture(body: Body, size: F64) -> Text {
  facing = (body.gaze.x * 4.0).clamp(-1.0, 1.0)
  breadth = facing.abs().clamp(0.3, 1.0).copysign(facing)
  tilt = body.gaze.y.atan2(body.gaze.x.abs() + 0.35).to_degrees()
  "rotate({(tilt * facing).to_fixed(1)}) scale({(size * breadth).to_fixed(2)} {size})"
}

// A wave runs down the fin's edge, from the throat to the tail.
fn fin(seconds: F64) -> Text {
  var path = "M 26 8"
  for step in 1..=18 {
    along = F64(step) / 18.0
    depth = (along * 3.0).sin() * (8.0 + 2.6 * (along * 17.0 - seconds * 9.0).sin())
    path.add(" L {26 - 4 * step} {(11.0 - 11.0 * along * along + depth).to_fixed(1)}")
  }

  path + " L -10 2 Z"
}
