.roof { position: relative; display: block; width: 100%; margin-bottom: -2px }
.tiles { fill: #c2603d; stroke: #c2603d; stroke-width: 6; stroke-linejoin: round }
.chimney { fill: var(--wall) }
.attic { fill: #fff3cf; stroke: #8f4024; stroke-width: 2.5 }
.roof text { fill: #3b3129; font: 700 27px var(--font-heading); font-variant-numeric: lining-nums }

.rooms {
  display: grid;
  grid-template-columns: repeat(2, minmax(0, 1fr));
  gap: 4px;
  margin: 0 3.5%;
  padding: 5px 5px 0;
  background: var(--wall);
  list-style: none;
  print-color-adjust: exact;
}
.rooms > li { margin: 0 }

.room { padding: 0.6rem 0.8rem 0.8rem; background: var(--sheet); break-inside: avoid }
.room h3 { margin-top: 0.35rem; font: 600 0.92rem/1.3 var(--font-sans); text-align: center }
.room :global(.explained) { margin-top: 0.35rem; text-align: center }
.asked { margin-top: 0.35rem; color: var(--primary-text); font-size: 0.9rem; font-weight: 600; text-align: center }

/* The porch fills out the last floor, or has a floor of its own. */
.porch { display: flex; align-items: end; justify-content: center; background: var(--siding) }
.porch:nth-child(odd) { grid-column: 1 / -1 }
.porch svg { display: block; width: 100%; max-width: 14rem }
.door { fill: #2c7560 }
.knob { fill: #ffeab0 }
.window { fill: #fff3cf; stroke: var(--wall); stroke-width: 2.5; stroke-linejoin: round }
.shrub { fill: #7fa873 }
.lawn { height: 0.6rem; border-radius: 1rem; background: #7fa873; print-color-adjust: exact }

/* The lines under the house. */
.apart, .parting, .away, .not-counted { padding: 0.7rem 1rem; border-radius: var(--radius) }
.apart, .parting { border: 1px solid var(--clay) }
.away, .not-counted { border: 1px dashed var(--muted-foreground) }
.apart { margin-top: 0.9rem }

/* The walls are a background, which forced colors take away. */
@media (forced-colors: active) {
  .room { border: 2px solid CanvasText }
}

@media (prefers-reduced-motion: no-preference) {
  .room { animation: light-up 0.35s ease-out }
}

@keyframes light-up {
  from { background: var(--lamplight) }
}
