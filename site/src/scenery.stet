// The water, weeds and gravel. None of it affects the fish.
import ./layout { height, width }

// A number from 0 to 1 that looks random, and is the same on every visit.
pub fn scatter(index: Int, salt: Int) -> F64 {
  ((F64(index) * 12.9898 + F64(salt) * 78.233).sin() * 43_758.5453).floor_mod(1.0)
}

pub view Backdrop(is_night: Bool, is_murky: Bool) {
  <g class="backdrop" class.night={is_night} class.murky={is_murky} aria-hidden="true">
    <defs>
      <linearGradient id="water" x2="0" y2="1">
        <stop offset="0" stop-color="#17687a"/>
        <stop offset="0.45" stop-color="#0c3f52"/>
        <stop offset="1" stop-color="#07222f"/>
      </linearGradient>
      <linearGradient id="murk" x2="0" y2="1">
        <stop offset="0" stop-color="#687a33"/>
        <stop offset="0.45" stop-color="#33572f"/>
        <stop offset="1" stop-color="#173527"/>
      </linearGradient>
      <radialGradient id="silt">
        <stop offset="0" stop-color="#e9d27c" stop-opacity="0.2"/>
        <stop offset="1" stop-color="#e9d27c" stop-opacity="0"/>
      </radialGradient>
      <linearGradient id="sunbeam" x2="0" y2="1">
        <stop offset="0" stop-color="#d9fff4" stop-opacity="0.13"/>
        <stop offset="1" stop-color="#d9fff4" stop-opacity="0"/>
      </linearGradient>
    </defs>
    <rect width={width} height={height} fill="url(#water)"/>
    <rect class="murk" width={width} height={height} fill="url(#murk)"/>
    for index in 0..6 {
      left = F64(index) * 170.0 + 90.0 * scatter(index, 1)
      beam = 25.0 + 60.0 * scatter(index, 2)
      <path class="sunbeam" d="M {left} 0 h {beam} l {beam - 130.0} 500 h {-2.0 * beam} Z"/>
    }
    <path class="far-bank" d="M 0 520 Q 140 470 330 512 T 700 505 T 1000 490 V 580 H 0 Z"/>
    for index in 0..44 { <Weed index={index}/> }
    <Gravel/>
    for index in 0..16 {
      <circle
        class="bubble"
        cx={width * scatter(index, 9)}
        cy="560"
        r={1.2 + 2.0 * scatter(index, 10)}
        style.animation-delay="{-16.0 * scatter(index, 11)}s"
      />
    }
    <path
      class="surface"
      d="M 0 14 q 62 -8 125 0 t 125 0 125 0 125 0 125 0 125 0 125 0 125 0 V 0 H 0 Z"
    />
    if is_murky { <Silt/> }
    <rect class="darkness" width={width} height={height}/>
  </g>
}

// Golden clouds and motes drift in murky water.
view Silt() {
  for index in 0..7 {
    <ellipse
      class="silt"
      cx={F64(index) * 165.0}
      cy={120.0 + 400.0 * scatter(index, 13)}
      rx="240"
      ry="110"
      fill="url(#silt)"
      style.animation-delay="{-28.0 * scatter(index, 14)}s"
    />
  }
  for index in 0..40 {
    <circle
      class="silt mote"
      cx={width * scatter(index, 15)}
      cy={height * scatter(index, 16)}
      r={1.0 + 1.6 * scatter(index, 17)}
      style.animation-delay="{-28.0 * scatter(index, 18)}s"
    />
  }
}

// The weeds grow tallest by the glass, which leaves the middle of the tank clear.
view Weed(index: Int) {
  live x = width * scatter(index, 3)
  live tall = 50.0 + (60.0 + 0.55 * (@x - width / 2.0).abs()) * scatter(index, 4)
  live bend = 70.0 * (scatter(index, 5) - 0.5)

  <path
    class="weed"
    class.far={index < 24}
    d="M {@x - 5.0} 560 q {-@bend} {-@tall / 2.0} {@bend} {-@tall} q {14.0 - 2.0 * @bend} {@tall / 2.0} {10.0 - @bend} {@tall} Z"
    style.animation-delay="{-9.0 * scatter(index, 6)}s"
  />
}

view Gravel() {
  <path class="gravel" d="M 0 548 Q 180 530 380 546 T 740 542 T 1000 540 V 580 H 0 Z"/>
  for index in 0..90 {
    size = 3.0 + 8.0 * scatter(index, 12).powi(3)
    <ellipse
      cx={width * scatter(index, 7)}
      cy={548.0 + 32.0 * scatter(index, 8)}
      rx={1.5 * size}
      ry={size}
      fill="hsl({175 + index % 5 * 8} 18% {15 + index % 7 * 2}%)"
    />
  }
}
