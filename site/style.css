@import "stet/look";

@palette { color: #4fd1c0; gray: cool }

:root {
  --font-heading: "Iowan Old Style", "Palatino Linotype", Palatino, Georgia, "Liberation Serif", serif;
  --panel: #0c1c24;
  --trouble: #ff8f7d;
  --peace: #8be3b4;
}

/* The page is always dark, like the room that a tank stands in. */
:root:has(.dark), .dark {
  --background: #050d12;
  --popover: #0f222b;
  --secondary: #17323d;
  --muted: #12272f;
  --accent: #1b3945;
  --muted-foreground: #93b1b8;
  --border: #1d3641;
}

body { background: radial-gradient(120% 80% at 35% 0, #0e2630, #050d12 70%) #050d12; min-height: 100dvh }

/* Whatever has a pitch sets --hue from it, so two fish on one note have one color. In murky water
   nothing does, and every fish is the color of lamplight. */
:root { --tone: #ffe2a3 }
.pitched { --tone: oklch(82% 0.15 var(--hue)) }

h2 { font-family: var(--font-heading) }
