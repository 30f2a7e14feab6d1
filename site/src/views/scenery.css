.outlined { stroke: var(--ink); stroke-width: 1.3; stroke-linejoin: round; stroke-linecap: round }
.road { fill: none; stroke: #f0dfb2; stroke-width: 58; stroke-linecap: round }
.lane { stroke-width: 26 }
.waves { fill: none; stroke: #ffffffaa; stroke-width: 2; stroke-linecap: round }
.flowers { stroke: #fffdf7; stroke-width: 6; stroke-linecap: round }
.beams { stroke: #6e4a33; stroke-width: 4; stroke-linecap: butt }
.horseshoe { fill: none; stroke: #7d8494; stroke-width: 5 }

stop { transition: stop-color 1s }
.sun { fill: #ffe07a; stroke: #fff3bf88; stroke-width: 14; paint-order: stroke; transition: translate 1s }
.clouds { fill: #fff; opacity: 0.85; transition: translate 1s, opacity 1s }
.night-sky { fill: #fff; opacity: 0; transition: opacity 1s }
.night-sky.risen { opacity: 1 }
.shade { fill: #1c1850; transition: opacity 1s }
.window { fill: #cfe9f1; transition: fill 1s }
.dark-out .window { fill: #ffd968; filter: drop-shadow(0 0 7px #ffd968) }
.dark-out .clouds { opacity: 0.15 }

.boat { animation: float 2.6s ease-in-out infinite alternate }
@keyframes float { to { translate: 0 3px } }
