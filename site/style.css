@import "stet/look";

@palette { color: #23624f; gray: warm }

:root {
  --font-size: 1rem;
  --font-heading: "Iowan Old Style", "Palatino Linotype", Charter, Georgia, serif;
  --radius: 0.7rem;
  --paper: #faf6ee;
  --sheet: #fffefb;
  --line: #e4dccb;
  --tint: #e5f0e8;
  --clay: #ad4a2b;
  --wall: #5c4a3c;
  --siding: #eedfc3;
  --lamplight: #ffeab0;
  --rug: #f1e7d4;
  --wood: #a57a54;
}

/* With light-dark() in place of this, the page tests would need Chromium, which is far slower. */
@media screen and (prefers-color-scheme: dark) {
  :root {
    --paper: #191b1d;
    --sheet: #232628;
    --line: #3a3e41;
    --tint: #1f3830;
    --clay: #ec9672;
    --wall: #6d5d50;
    --siding: #3d3730;
    --lamplight: #4a4230;
    --rug: #303436;
    --wood: #7d5c40;
  }
}

html, body { background: var(--paper); overflow-wrap: anywhere }
h1, h2, h3, p { margin-block: 0 }
h1 { font-size: clamp(1.9rem, 4.5vw, 2.7rem); line-height: 1.1; outline: none }
h2 { font: 700 1.55rem/1.2 var(--font-heading) }
fieldset { border: 0; padding: 0; min-width: 0 }

.masthead, .steps, .birth, main, .small-print {
  max-width: 72rem;
  margin-inline: auto;
  padding: 1rem clamp(1rem, 4vw, 2rem);
}

.masthead { display: flex; align-items: center; gap: 0.7rem }
.masthead > svg {
  flex: none;
  width: 2.6rem;
  height: 2.6rem;
  padding: 0.55rem;
  border-radius: var(--radius);
  background: var(--primary);
  color: var(--primary-foreground);
}
.masthead p { display: grid; margin-inline-end: auto; line-height: 1.2 }
.masthead strong { font: 700 1.25rem/1.15 var(--font-heading) }
.masthead small, .small-print { color: var(--muted-foreground); font-size: 0.82rem }
.small-print { padding-block: 2.5rem 2rem }

/* Each person's color. */
.tone-0 { --tone: #e9a07c }
.tone-1 { --tone: #8fbfd9 }
.tone-2 { --tone: #edc863 }
.tone-3 { --tone: #97c79c }
.tone-4 { --tone: #c5a8de }
.tone-5 { --tone: #efa6ba }
.tone-6 { --tone: #7ccdc4 }
.tone-7 { --tone: #c3c57a }
.initials { flex: none; width: 2.4rem; height: 2.4rem; background: var(--tone); color: #2b2620; font-size: 1rem }

/* The list of people, and its form. */
.people { display: grid; gap: 0.5rem; margin: 0; padding: 0; list-style: none; outline: none }
.people:not(:has(li)) { display: none }
.people li {
  display: flex;
  align-items: center;
  gap: 0.2rem;
  margin: 0;
  padding: 0.6rem 0.8rem;
  border: 1px solid var(--line);
  border-radius: var(--radius);
  background: var(--sheet);
}
.people div { display: grid; flex: 1; margin-inline-start: 0.6rem; line-height: 1.3 }
.people small { color: var(--muted-foreground) }
.birth { padding-block: 0.5rem 0 }
.birth p { display: flex; flex-wrap: wrap; gap: 0.5rem 1rem; align-items: center; justify-content: space-between }
.add-person { min-height: 3rem }

.field { display: grid; gap: 0.4rem }
.choices { display: flex; flex-wrap: wrap; gap: 0.5rem }
.choice {
  display: flex;
  align-items: center;
  gap: 0.5rem;
  padding: 0.6rem 0.9rem;
  border: 1px solid var(--line);
  border-radius: var(--radius);
  cursor: pointer;
}
.choice input { flex: none; margin: 0 }
.choice:has(:checked) { border-color: var(--primary); background: var(--tint) }

/* The interview. */
.interview { display: grid; gap: 2.5rem 4rem; align-items: start }
.question { display: grid; grid-template-columns: minmax(0, 1fr); gap: 1rem }
.so-far { width: 100%; max-width: 28rem; margin-inline: auto }
.so-far .away { margin-top: 0.5rem }
.so-far > p { margin-top: 0.7rem; color: var(--muted-foreground); text-align: center }

@media (min-width: 56rem) {
  .interview { grid-template-columns: minmax(0, 4fr) minmax(0, 3fr) }
  .so-far { position: sticky; top: 1rem }
}

.promise { margin-top: 1.5rem; color: var(--clay); font-size: 1.08rem; font-weight: 600 }
.lead { color: var(--muted-foreground); font-size: 1.08rem; line-height: 1.5 }
.way-on { display: flex; flex-wrap: wrap; gap: 0.5rem; margin-top: 0.5rem }
.way-on button { min-height: 3rem; padding-inline: 1.3rem }
.way-on .primary { margin-inline-start: auto }

.steps { display: flex; gap: 0.4rem; padding-block: 0.5rem; counter-reset: step }
.steps button {
  flex: 1 1 auto;
  padding: 0.5rem 0.1rem;
  border-top: 4px solid var(--primary);
  border-radius: 0;
  color: var(--muted-foreground);
  font-size: 0.9rem;
  text-align: start;
  white-space: nowrap;
  counter-increment: step;
}
.steps button::before { content: counter(step); margin-inline-end: 0.4rem; font-weight: 700 }
.steps [aria-current] { color: var(--foreground); font-weight: 700 }
.steps [aria-current] ~ button { border-color: var(--line) }

@media (max-width: 46rem) {
  .steps button:not([aria-current]) span { font-size: 0 }
}

@media (max-width: 34rem) {
  .masthead button { gap: 0; padding-inline: 0.6rem }
  .masthead button span { font-size: 0 }
  .choice { flex: 1 1 auto }
  .promise { margin-top: 0 }
}

/* The answer. */
.answer { display: grid; grid-template-columns: minmax(0, 1fr); gap: 2rem 3rem; align-items: start }
.answer section { display: grid; grid-template-columns: minmax(0, 1fr); gap: 0.9rem }
.headline { grid-column: 1 / -1; display: flex; flex-wrap: wrap; gap: 1rem; align-items: center; justify-content: space-between }
.headline em { color: var(--clay); font-style: normal; white-space: nowrap }
.headline .lead { margin-top: 0.4rem }
.arrangement > header { display: flex; gap: 0.5rem; align-items: center; justify-content: space-between }
.arrangement h2 { outline: none }
.arrangement > header button { flex: none; margin-block: -0.3rem }
.steady { padding: 1rem 1.2rem; border-radius: var(--radius); background: var(--tint) }
.not-counted, .away { padding: 0.7rem 1rem; border: 1px dashed var(--muted-foreground); border-radius: var(--radius) }
.parting { padding: 0.7rem 1rem; border: 1px solid var(--clay); border-radius: var(--radius) }
.explained { color: var(--muted-foreground); font-size: 0.9rem; line-height: 1.4 }
.room .explained { margin-top: 0.35rem; text-align: center }
.rule { font-size: inherit; white-space: nowrap }

@media (min-width: 56rem) {
  .answer { grid-template-columns: minmax(0, 6fr) minmax(0, 5fr) }
}

/* The policy. */
.policy header { display: flex; align-items: center; justify-content: space-between }
.rules { margin-inline: -0.7rem; padding: 0; list-style: none }
.rules li { margin: 0; padding: 0.55rem 0.7rem; border-radius: var(--radius); outline: none; break-inside: avoid }
.rules h3 { font: 600 1rem var(--font-sans) }
.rules p { margin-top: 0.15rem; color: var(--muted-foreground); font-size: 0.92rem; line-height: 1.4 }
.rules .cited { background: var(--tint) }

/* Forced colors take away backgrounds, but the look leaves the current step's colors to us. */
@media (forced-colors: active) {
  .steps [aria-current] { border-color: CanvasText; background: CanvasText; color: Canvas }
  .rules .cited { border: 3px solid Highlight }
}

@media screen {
  .answer .print-only { display: none }
}

@media print {
  html, body { background: none }
  .steps, .masthead button, .birth button, .answer .screen-only { display: none }
  .answer { grid-template-columns: minmax(0, 6fr) minmax(0, 5fr); gap: 1.5rem }
  .print-only { grid-column: 1 / -1; break-inside: avoid }
  .rules { columns: 2 }
}
