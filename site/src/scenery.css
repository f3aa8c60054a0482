.sunbeam { fill: url(#sunbeam); transition: opacity 2s }
.night .sunbeam { opacity: 0 }
.darkness { fill: #020617; opacity: 0; transition: opacity 2s }
.night .darkness { opacity: 0.66 }

.far-bank { fill: #082a36 }
.gravel { fill: #12262b }
.surface { fill: #b6f5ee; opacity: 0.16 }
.weed { fill: #17604f; transform-box: fill-box; transform-origin: bottom }
.weed.far { fill: #0c4247 }
.bubble { fill: none; stroke: #c8f7f2; opacity: 0 }

@media (prefers-reduced-motion: no-preference) {
  .weed { animation: sway 4.5s ease-in-out infinite alternate }
  .bubble { animation: rise 16s linear infinite }
}

@keyframes sway { from { transform: skewX(-4deg) } to { transform: skewX(4deg) } }
@keyframes rise { 10%, 90% { opacity: 0.3 } to { transform: translate(14px, -545px) } }
