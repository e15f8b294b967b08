@import "stet/look";

@palette { color: #1f4e9c }

:root {
  --font-heading: "Iowan Old Style", "Palatino Linotype", Palatino, Georgia, "Liberation Serif", serif;
  scroll-padding-top: 6rem;
  --panel-radius: 14px;
  --passengers: light-dark(#1f4e9c, #8ab4f8);
  --cargo: light-dark(#946200, #e6b94f);
  --takeoff: light-dark(#c2410c, #fb923c);
  --landing: light-dark(#8b35b8, #d29bf5);
  --tanks: light-dark(#0b7a75, #4fd1c5);
  --zero-fuel: light-dark(#4a5a78, #a9b8d4);
}

/* Each limit has one color wherever it's shown. */
[data-limit="takeoff"] { --limit: var(--takeoff) }
[data-limit="landing"] { --limit: var(--landing) }
[data-limit="tanks"] { --limit: var(--tanks) }
[data-limit="zero_fuel"] { --limit: var(--zero-fuel) }

html, body { background: light-dark(#f5f1ea, #101318) }
body > footer { padding: 0 1.25rem 2rem; font-size: 0.82rem; color: var(--muted-foreground); text-align: center }

.masthead {
  display: flex;
  flex-wrap: wrap;
  align-items: center;
  justify-content: space-between;
  gap: 0.6rem 2rem;
  padding: 0.8rem max(1.25rem, 50% - 41.75rem);
  background: linear-gradient(100deg, #0f2247 35%, #3b2f63 68%, #9a431f);
  color: white;
}
.masthead h1 { font-size: 1.75rem; font-weight: 700; line-height: 1.15 }
.masthead i { font-weight: 400; color: #ffbd80 }
.masthead p { margin: 0; font-size: 0.88rem; color: #d3dbee }
.masthead [role="tablist"] { gap: 0.15rem; padding: 0.2rem; border: 0; border-radius: 2rem; background: #0b173355; box-shadow: none }
.masthead [role="tab"] { min-height: 2rem; margin: 0; padding: 0 1rem; border: 0; border-radius: 2rem; box-shadow: none; color: white; font-weight: 600 }
.masthead [role="tab"][aria-selected="true"] { background: white; color: #0f2247 }
.masthead [role="tab"]:focus-visible { outline: 2px solid #ffbd80; outline-offset: 1px }

.desk { display: grid; grid-template-columns: 18.5rem minmax(0, 1fr); gap: 1rem; align-items: start; max-width: 86rem; margin: auto; padding: 1rem 1.25rem 1.5rem }
.results { display: flex; flex-direction: column; gap: 1rem; padding: 0 }
.pair { display: grid; grid-template-columns: repeat(2, minmax(0, 1fr)); gap: 1rem }
.panel { padding: 1rem 1.15rem; border: 1px solid var(--border); border-radius: var(--panel-radius); background: var(--card) }
.panel > header { display: flex; flex-wrap: wrap; align-items: baseline; justify-content: space-between; gap: 0.3rem 1rem }
section.panel > header { align-items: start; margin-bottom: 0.75rem }
section.panel > header h2 { font-size: 1.3rem; font-weight: 700 }
section.panel > header p { margin: 0; font-size: 0.85rem; color: var(--muted-foreground) }
.panel .pair { gap: 1.25rem 3.3rem }
.panel .pair h3 { margin-bottom: 0.4rem; font-family: var(--font-sans); font-size: 0.82rem; font-weight: 700; letter-spacing: 0.05em }

/* An entry in a legend, whose swatch has the color --key. */
.key { font-size: 0.78rem; color: var(--muted-foreground); white-space: nowrap }
.key::before { content: ""; display: inline-block; width: 0.65rem; height: 0.65rem; margin-right: 0.35rem; border-radius: 2px; background: var(--key) }

.no-estimate { display: grid; gap: 0.5rem; justify-items: center; padding-block: 3rem; text-align: center }
.no-estimate > svg { width: 2.5rem; height: 2.5rem; color: var(--warning) }
.no-estimate h2 { font-size: 1.6rem }
.no-estimate ul { display: grid; gap: 0.4rem; margin: 0.5rem 0; padding: 0; list-style: none }
.no-estimate li { padding: 0.55rem 1rem; border-radius: var(--radius); background: var(--warning-soft); font-weight: 600 }

/* The form stays in view beside the results. Where it has to go above them, it has a summary. */
.controls { display: flex; flex-direction: column; gap: 0.6rem }
@media (min-width: 68.01rem) {
  .controls { position: sticky; top: 1rem; max-height: calc(100dvh - 2rem); overflow-y: auto }
  .controls .effect { display: none }
}

@media (max-width: 68rem) {
  .desk { grid-template-columns: minmax(0, 1fr) }
  .desk:not([data-screen="route"]) .controls { order: 1 }
}

@media (max-width: 44rem) {
  .desk { padding-inline: 0.6rem }
  .pair { grid-template-columns: minmax(0, 1fr) }
}

@media (max-width: 25rem) {
  .masthead [role="tab"] { padding-inline: 0.5rem; font-size: 0.85rem }
}
