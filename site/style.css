@import "stet/look";

@palette { color: #2f6b4c; gray: warm }

:root {
  --font-heading: "Iowan Old Style", "Palatino Linotype", Palatino, Charter, Georgia, serif;
  --radius: 0.55rem;

  --paper: light-dark(#f7f5ee, #161814);
  --water: light-dark(#bfdde6, #2d5461);
  --seed: light-dark(#d9641e, #f59a56);
  --seed-text: light-dark(#a8450c, #f5a66b);
  --follow-up: light-dark(#28678f, #7dbbe3);
  --new-start: light-dark(#4d7c1c, #a6d06c);
  --new-start-fill: light-dark(#93bd57, #a6d06c);

  --found: light-dark(#b13c35, #f08c82);
  --treated: light-dark(#8d6508, #e2b653);
  --watching: light-dark(#28678f, #7dbbe3);
  --cleared: light-dark(#2d7343, #7fcb96);
}

html, body { background: var(--paper) }

h2, h3 { font-family: var(--font-heading) }

[data-stage="found"] { --stage: var(--found) }
[data-stage="treated"] { --stage: var(--treated) }
[data-stage="watching"] { --stage: var(--watching) }
[data-stage="cleared"] { --stage: var(--cleared) }

[data-hue="0"] { --species: #d6569b }
[data-hue="1"] { --species: #7fa328 }
[data-hue="2"] { --species: #a3603a }
[data-hue="3"] { --species: #1d9e94 }
[data-hue="4"] { --species: #8b5cd0 }
[data-hue="5"] { --species: #d1a11a }
[data-hue="6"] { --species: #4a7fdb }
[data-hue="7"] { --species: #7d8791 }

.species-dot {
  display: inline-block;
  flex: none;
  width: 0.62rem;
  height: 0.62rem;
  margin-inline-end: 0.4rem;
  border-radius: 0 60% 0 60%;
  background: var(--species);
}

/* A patch's name, which opens its sheet. */
button.name { padding: 0; font: inherit; text-align: start; white-space: normal; overflow-wrap: anywhere }
button.name:hover { background: none; text-decoration: underline }

.page { max-width: 88rem; margin: 0 auto; padding: 0 clamp(0.75rem, 2.5vw, 2rem) 3rem }

.form-dialog { width: min(36rem, calc(100vw - 1.5rem)); max-width: none }
.form-dialog h2 { margin: 0; font-size: 1.4rem; overflow-wrap: anywhere }
.fields { display: grid; grid-template-columns: repeat(auto-fit, minmax(8.5rem, 1fr)); align-items: start; gap: 0.8rem }
.link-picker { display: grid; gap: 0.35rem }
.effect { display: block; padding: 0.7rem 0.9rem; border-radius: var(--radius); background: var(--muted) }

/* The toasts move into the dialog that's on top. They then keep to a place that no dialog uses, and
   scroll there. That's a strip along the top, unless there's room beside the dialogs. It's left
   free even with no toast, so that no button moves as one comes or goes. The widgets set some
   heights inline, which only !important overrides. */
@media screen {
  :root { --toast-strip: min(8.75rem, 20dvh) }

  dialog { top: var(--toast-strip); max-height: calc(100dvh - var(--toast-strip) - 1rem) }
  dialog.patch-sheet { height: calc(100% - var(--toast-strip)) !important }
  dialog.palette { margin-top: max(0rem, 14dvh - var(--toast-strip)) }

  dialog > .toasts {
    --toasts-inset: 0.25rem auto auto 0.5rem;
    display: flex;
    flex-direction: column-reverse;
    width: 26rem;
    max-width: calc(100% - 1rem);
    max-height: calc(var(--toast-strip) - 0.5rem) !important;
    overflow-y: auto;
  }

  dialog > .toasts > * { flex: none }
}

@media screen and (min-width: 48rem) {
  dialog.patch-sheet { top: 0; height: 100% !important }
  dialog > .toasts { max-width: calc(100% - 31rem) }
}

@media screen and (min-width: 70rem) {
  :root { --toast-strip: 0rem }

  dialog > .toasts { max-width: calc(50% - 19rem); max-height: calc(100dvh - 0.5rem) !important }
}

[role="tabpanel"] { padding-top: 0.9rem }
.screen { display: grid; grid-template-columns: minmax(0, 1fr); gap: 0.9rem }

.panel { min-width: 0; padding: 1rem 1.2rem; border: 1px solid var(--border); border-radius: 0.9rem; background: var(--card) }
.panel > header { display: flex; flex-wrap: wrap; align-items: baseline; justify-content: space-between; gap: 0.3rem 1rem; margin-bottom: 0.5rem }
.panel h2 { margin: 0; font-size: 1.25rem }
.panel > header p { margin: 0; font-size: 0.85rem; color: var(--muted-foreground) }

@media print {
  html, body { background: none; print-color-adjust: exact }
  [role="tablist"] { display: none }
}
