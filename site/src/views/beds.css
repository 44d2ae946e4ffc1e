svg { display: block; width: 100%; max-width: 12.5rem; margin-inline: auto }
.tone-caregiver { --tone: #aab4bf }
.rug { fill: var(--rug) }
.wood { fill: var(--wood) }
.linen { fill: #efe9dd }
.pillow { fill: #fff }
.head { fill: color-mix(in srgb, var(--tone) 60%, white); stroke: #3b3129; stroke-width: 1.1 }
.face { fill: none; stroke: #3b3129; stroke-width: 1.1; stroke-linecap: round }
.blanket { fill: var(--tone) }
.fold { fill: #fff; opacity: 0.45 }
.stitches { stroke: #fff; stroke-width: 1.4; stroke-dasharray: 3 4; stroke-linecap: round }
.glow { fill: #ffe39a; opacity: 0.3 }
.lamp { fill: #ffeab0 }
