@import "stet/look";

@palette { color: #ffc65c }

/* It is always evening here, whatever the device prefers. */
.dark {
  --background: #130f26;
  --foreground: #f5f0ff;
  --card: #1e1838;
  --popover: #282048;
  --muted: #2a2148;
  --accent: #43386f;
  --secondary: #372d5e;
  --muted-foreground: #bab0da;
  --border: #382f5c;
  --input: #958ac0;
  --selected: #372d5e;
  --destructive: #ffa8a8;
  --primary: #ffc65c;
  --primary-text: #ffc65c;
  --primary-foreground: #21142e;
  --squeeze: #ffc65c;
  --ink: #21142e;
  --font-sans: "Avenir Next", "Segoe UI", Roboto, "Liberation Sans", sans-serif;
  --font-heading: "Iowan Old Style", "Palatino Linotype", "Liberation Serif", serif;

  /* The stage and the band share these, so that their columns line up. */
  --edge: 1.1rem;
  --gutter: 14rem;
  --place: 7rem;
}

.page { max-width: 90rem; margin-inline: auto; padding: 0.9rem 1.25rem 2rem; }
.page > header {
  display: flex;
  flex-wrap: wrap;
  align-items: center;
  justify-content: space-between;
  gap: 0.5rem 1rem;
  margin-bottom: 0.8rem;
}
hgroup { display: flex; flex-wrap: wrap; align-items: baseline; gap: 0 1rem; }
h1 { color: var(--squeeze); font-size: 1.9rem; font-style: italic; }
h2 { font-size: 1.2rem; }
main { display: grid; grid-template-columns: minmax(0, 1fr) 20rem; align-items: start; gap: 1rem; }
dialog { width: 46rem; max-width: calc(100vw - 2rem); }
button { touch-action: manipulation; }

.panel { border: 1px solid var(--border); border-radius: 1rem; background: var(--card); }
.sidebar { display: grid; grid-template-columns: repeat(auto-fit, minmax(18rem, 1fr)); gap: 1rem; }
.hint { color: var(--muted-foreground); font-size: 0.85rem; }
.places { display: grid; grid-template-columns: repeat(var(--people), minmax(0, var(--place))); }

/* A notice may stay for good, so it goes over the title, where there's nothing to press. */
.toasts {
  --toasts-inset: 0.4rem auto auto 0.5rem;
  width: min(40rem, 100vw - 1rem);
  pointer-events: none;
}
.toast { padding-block: 0.3rem; pointer-events: auto; }

/* Any more of them go below the Play button. */
.toast + .toast { translate: 0 3.4rem; }

.chime { --tint: #8be3ff; }
.handbell { --tint: #ffd98a; }
.low_bell { --tint: #c4a5ff; }
.woodblock { --tint: #ffa176; }
.shaker { --tint: #97e6ae; }
.bass_drum { --tint: #ff8fb8; }

@media (max-width: 70rem) {
  main { grid-template-columns: minmax(0, 1fr); }
}

@media (max-width: 44rem) {
  .page { padding-inline: 0.5rem; }
}

@media (prefers-reduced-motion: reduce) {
  * { animation: none !important; transition: none !important; }
}
