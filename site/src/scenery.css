.sunbeam { fill: url(#sunbeam); transition: opacity 2s }
.night .sunbeam { opacity: 0 }
.darkness { fill: #020617; opacity: 0; transition: opacity 2s }
.night .darkness { opacity: 0.66 }

.murk { opacity: 0; transition: opacity 1s }
.murky .murk { opacity: 1 }
.murky .far-bank { fill: #1b3a26 }
.murky .weed { fill: #3f7a3e }
.murky .weed.far { fill: #2c5733 }
.mote { fill: #ffedb0; opacity: 0.4 }

.far-bank { fill: #082a36 }
.gravel { fill: #12262b }
.surface { fill: #b6f5ee; opacity: 0.16 }
.weed { fill: #17604f; transform-box: fill-box; transform-origin: bottom }
.weed.far { fill: #0c4247 }
.bubble { fill: none; stroke: #c8f7f2; opacity: 0 }

@media (prefers-reduced-motion: no-preference) {
  .weed { animation: sway 4.5s ease-in-out infinite alternate }
  .silt { animation: drift 14s ease-in-out infinite alternate }
  .bubble { animation: rise 16s linear infinite }
}

@keyframes sway { from { transform: skewX(-4deg) } to { transform: skewX(4deg) } }
@keyframes rise { 10%, 90% { opacity: 0.3 } to { transform: translate(14px, -545px) } }
@keyframes drift { from { transform: translate(-30px, 8px) } to { transform: translate(30px, -8px) } }
