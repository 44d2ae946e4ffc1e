/* The colors, and the styles that several files' views share. The rest are beside their views. */
@import "stet/look";

@palette { color: #23624f; gray: warm }

:root {
  --font-size: 1rem;
  --font-heading: "Iowan Old Style", "Palatino Linotype", Charter, Georgia, serif;
  --radius: 0.7rem;
  --paper: #faf6ee;
  --sheet: #fffefb;
  --line: #e4dccb;
  --tint: #e5f0e8;
  --clay: #ad4a2b;
  --wall: #5c4a3c;
  --siding: #eedfc3;
  --lamplight: #ffeab0;
  --rug: #f1e7d4;
  --wood: #a57a54;
}

/* With light-dark() in place of this, the page tests would need Chromium, which is far slower. */
@media screen and (prefers-color-scheme: dark) {
  :root {
    --paper: #191b1d;
    --sheet: #232628;
    --line: #3a3e41;
    --tint: #1f3830;
    --clay: #ec9672;
    --wall: #6d5d50;
    --siding: #3d3730;
    --lamplight: #4a4230;
    --rug: #303436;
    --wood: #7d5c40;
  }
}

html, body { background: var(--paper); overflow-wrap: anywhere }
h1, h2, h3, p { margin-block: 0 }
h1 { font-size: clamp(1.9rem, 4.5vw, 2.7rem); line-height: 1.1; outline: none }
h2 { font: 700 1.55rem/1.2 var(--font-heading) }
fieldset { border: 0; padding: 0; min-width: 0 }

.masthead, .steps, .birth, main, .small-print {
  max-width: 72rem;
  margin-inline: auto;
  padding: 1rem clamp(1rem, 4vw, 2rem);
}

.lead { color: var(--muted-foreground); font-size: 1.08rem; line-height: 1.5 }
.choices { display: flex; flex-wrap: wrap; gap: 0.5rem }

/* Each person's color. */
.tone-0 { --tone: #e9a07c }
.tone-1 { --tone: #8fbfd9 }
.tone-2 { --tone: #edc863 }
.tone-3 { --tone: #97c79c }
.tone-4 { --tone: #c5a8de }
.tone-5 { --tone: #efa6ba }
.tone-6 { --tone: #7ccdc4 }
.tone-7 { --tone: #c3c57a }

@media print {
  html, body { background: none }
}
