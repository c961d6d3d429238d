@import "stet/look";

@palette { color: #e3b04b; gray: cool }

:root {
  --font-heading: "Iowan Old Style", "Palatino Linotype", Palatino, Georgia, serif;
  --night: #11181d;
  --panel: #1a242b;
  --panel-edge: #2c3a43;
  --rain: #8fd3ff;
  --seam: #ffd23f;
  --leak: #ff6b5e;
  --dry: #8fdc9a;
}

html, body { background: var(--night) }

main {
  display: grid;
  gap: 12px;
  grid-template:
    "masthead masthead masthead" auto
    "layers work camp" auto
    / 14rem minmax(0, 1fr) clamp(19rem, 25vw, 26rem);
  align-items: start;
  align-content: start;
  max-width: 110rem;
  margin: 0 auto;
  padding: 10px 14px 14px;
}

h1, h2, h3, p { margin: 0 }
h2 { font-size: 1.15rem }
canvas { display: block; width: 100% }

.masthead { grid-area: masthead; display: flex; flex-wrap: wrap; gap: 8px 20px; align-items: center }
.masthead h1 { margin-inline-end: auto; color: #f0e4c8; font-size: 1.5rem }
.masthead nav { display: flex; gap: 6px }
.masthead nav button { position: relative; width: 2.2rem; padding: 0; border-radius: 50%; aspect-ratio: 1 }
.masthead nav [aria-pressed="true"] { background: #f0e4c8; color: var(--night); font-weight: 700 }
.tick { position: absolute; right: -4px; bottom: -3px; display: grid; padding: 2px; border-radius: 50%; background: var(--dry); color: var(--night) }
.tick svg { width: 11px; height: 11px; stroke-width: 4 }

.panel { border: 1px solid var(--panel-edge); border-radius: 12px; background: var(--panel) }

.work { grid-area: work; display: grid; grid-template-columns: minmax(0, 1fr); gap: 8px }
.work > header { display: grid; grid-template-columns: 1fr auto auto; align-items: center; gap: 0 6px }
.work > header [aria-pressed="true"] { background: var(--dry); color: var(--night) }
.work h2 { color: var(--primary-text); font-family: var(--font-heading); font-size: 1.3rem }
.story { grid-column: 1 / -1; color: var(--muted-foreground) }
.story.hint { color: var(--dry) }
.story p { display: inline; margin-inline-end: 8px }
#board { aspect-ratio: 900 / 520; cursor: grab; touch-action: none; user-select: none }
#board.holding { cursor: grabbing }

.tools { display: flex; flex: none; align-items: center; justify-content: center; gap: 6px }
.work > .tools { container-type: inline-size; flex-wrap: wrap }
#chosen { flex: 1; max-width: 15.5rem; color: var(--muted-foreground); line-height: 1rem }
#chosen strong { color: var(--foreground) }

/* With no room beside the buttons, the line goes above them. If it may need two rows there, it always has two, so that they stay put. */
@container (max-width: 40em) { #chosen { flex-basis: 100%; max-width: none; text-align: center } }
@container (max-width: 18.5em) { #chosen { min-height: 2rem; align-content: center } }

#side-view { --row: 20px; display: grid; grid-template: "cut title close" auto "cut words words" 1fr / minmax(0, 1fr) 10rem 2rem; align-items: start; gap: 0 12px; padding: 6px 6px 6px 12px }
#side-view h3 { grid-area: title; align-self: center; font-size: 1rem; white-space: nowrap }
#side-view > button { grid-area: close }
#over-leak { grid-area: words }
#side-view figure { grid-area: cut; display: grid; grid-template: ". ends" "names strips" ". poles" / auto minmax(0, 1fr); gap: 0 8px; margin: 0 10px 0 0; font-size: 0.85rem }
#side-view figcaption { grid-area: ends; display: flex; justify-content: space-between; margin: 0; color: var(--muted-foreground); font-size: 0.75rem }
#side-view ol { grid-area: names; margin: 0; padding: 0 0 calc(var(--row) / 2); list-style: none; text-align: end }
#side-view li { height: var(--row); margin: 0; line-height: var(--row); white-space: nowrap }
#side-view figure > svg { grid-area: strips; width: 100%; height: 0; min-height: 100%; overflow: visible }
#side-view figure > svg * { vector-effect: non-scaling-stroke }
#side-view g { stroke: #d9cdb499 }
#side-view .bare { fill: var(--leak); opacity: 0.35 }
.water { fill: none; stroke: var(--rain); stroke-width: 3; stroke-linecap: round; stroke-linejoin: round }
.water:is(.under_seam, .leaking) { stroke: var(--seam); stroke-width: 3.5; stroke-dasharray: 0.1 6 }
.water.inside { stroke: var(--leak) }
.poles { grid-area: poles; position: relative; height: 20px; border-top: 4px solid #8d6a43 }
.poles .number { position: absolute; top: -6px; width: 20px; height: 20px; translate: -50% }

.sledge { display: flex; flex-wrap: wrap; justify-content: center; align-items: center; min-height: 104px; padding: 4px 8px }
.sledge p { color: var(--muted-foreground); text-align: center }
.sledge button { display: grid; justify-items: center; flex: 1 1 4.5rem; min-width: 0; max-width: 6.4rem; padding: 2px 0; border-radius: 8px; cursor: grab; touch-action: none; user-select: none }
.sledge button:hover { background: var(--panel-edge) }
.sledge button.lifted { opacity: 0.3 }
.sledge .thumbnail { max-width: 68px }
.sledge small { font-size: 0.7rem; white-space: nowrap }
.carried { position: fixed; z-index: 5; width: 130px; translate: -50% -50%; pointer-events: none }

.layers { grid-area: layers; display: grid; gap: 6px; padding: 12px 8px }
.layers > :is(h2, p) { padding-inline: 6px }
.layers p { color: var(--muted-foreground) }
.layers .side { font-size: 0.75rem; letter-spacing: 0.04em; text-transform: uppercase }
.layers button.plain { display: flex; flex: 1; justify-content: start; align-items: center; gap: 8px; padding: 0; white-space: nowrap }
.layers ul { gap: 4px }
.layers li { gap: 4px; padding: 3px 6px; border-color: var(--panel-edge); background: var(--night) }
.layers li:has(.plain[aria-pressed="true"]) { border-color: var(--primary); background: #3a3626 }
.layers .thumbnail { width: 36px }
.layers .flipped { display: block; color: var(--primary-text); font-size: 0.7rem; line-height: 1; text-align: start }

.camp { grid-area: camp; overflow: hidden }
.scene { position: relative }
#tent { aspect-ratio: 380 / 330; cursor: ew-resize; touch-action: pan-y; user-select: none }
.scene button { position: absolute; bottom: 8px; border: 0; border-radius: 50%; background: #11181d99; color: white }
.scene button:first-of-type { left: 8px }
.scene button:last-of-type { right: 8px }

.report { display: grid; gap: 8px; padding: 10px }
.report > button { min-height: 42px; font-size: 1rem }
.gauge { display: grid; grid-template-columns: 6.6rem 1fr; align-items: center; font-variant-numeric: tabular-nums }
.gauge progress { width: 100% }
#verdict { color: var(--muted-foreground) }
#verdict.dry { color: var(--dry); font: 700 1.4rem var(--font-heading) }
.welcome { display: grid; gap: 10px }
.leaks, .legend { margin: 0; padding: 0; list-style: none }
.leaks li { margin: 0 }
.leaks button { display: flex; justify-content: start; gap: 8px; width: 100%; padding: 4px 2px; border-radius: 6px; font-size: 0.75rem; line-height: 1.3; text-align: start; white-space: normal }
.leaks button:hover { background: var(--panel-edge) }
.leaks button[aria-pressed="true"] { background: #3a3626 }
.number { display: grid; flex: none; place-items: center; width: 24px; height: 24px; border-radius: 50%; background: #d92d24; color: white; font-weight: 600 }
.legend { display: flex; flex-wrap: wrap; gap: 0 8px; justify-content: space-between; color: var(--muted-foreground); font-size: 0.8rem }
.legend li { margin: 0 }
.legend li::before { content: ""; display: inline-block; width: 18px; margin: 0 6px 2px 0; border-top: 4px solid var(--rain) }
.legend .under::before { border-top: 4px dotted var(--seam) }
.legend .inside::before { border-color: var(--leak) }

dialog.help { width: min(36rem, 100vw - 24px); max-width: none; background: var(--panel) }
dialog.help h2 { outline: none }
dialog.help > * + * { margin-top: 12px }
dialog.help p { color: var(--foreground) }
.laps { display: grid; grid-template-columns: 1fr 1fr; gap: 12px }
.laps figure { margin: 0; padding: 10px; border-radius: 10px; background: var(--night); text-align: center }
.laps svg { width: 100% }
.laps path { fill: none; stroke-width: 5; stroke-linecap: round; stroke-linejoin: round }
.laps .pole { stroke: #4a3523 }
.laps .upper { stroke: #c4444c }
.laps .lower { stroke: #e3b04b }
.laps .drip { stroke: var(--rain); stroke-width: 2.5; stroke-dasharray: 1 5 }
.laps .shed { fill: var(--rain) }
.laps .inside { fill: var(--leak) }

/* On a short, wide screen the board gives way, so that the sledge stays in sight. */
@media (min-width: 1101px) {
  #board { width: min(100%, max(100dvh - 300px, 320px) * 900 / 520); margin-inline: auto }
  .sledge { flex-wrap: nowrap }
  .sledge small { white-space: normal }
}

@media (max-width: 1100px) {
  main {
    grid-template:
      "masthead masthead" auto
      "work camp" auto
      "layers camp" 1fr
      / minmax(0, 1fr) 18rem;
  }
}

/* On a phone the board stays where it is, and everything else scrolls past it. */
@media (max-width: 800px), (orientation: landscape) and (max-width: 1100px) and (max-height: 500px) {
  main { display: flex; flex-wrap: wrap; gap: 8px; padding-inline: 8px }
  .work, .camp { display: contents }
  .masthead, .work > *, .scene { width: 100% }
  html { scroll-padding-top: min(58vw, 45dvh) }
  #board { position: sticky; top: 0; z-index: 2; width: min(100%, 45dvh * 900 / 520); margin-inline: auto; background: var(--night) }
  .masthead h1 { font-size: 1.3rem }
  .masthead nav { order: 1; width: 100%; justify-content: space-between }
  .work h2 { font-size: 1.1rem }
  .story { min-height: 3em; margin-top: 4px }
  .tools { flex-wrap: wrap; gap: 4px }
  .tools button:not(.icon) { gap: 4px; padding-inline: 7px }
  #chosen { flex-basis: 100%; max-width: none; text-align: center }
  #side-view { grid-template: "title close" "words words" "cut cut" / minmax(0, 1fr) auto; scroll-margin-top: 4.5rem }
  .sledge:not(:has(button)) { min-height: 0 }

  /* The layers and the shower's button share a row, so that both are near the board. */
  .layers, .report { flex: 1 1 40%; min-width: 0 }
  .layers { gap: 4px; padding: 8px 4px }
  .layers li { gap: 0; padding: 0 2px }
  .layers button.plain { gap: 4px; font-size: 0.8rem; text-align: start; white-space: normal }
  .layers .thumbnail { flex: none; width: 28px }
  .report { padding: 8px 0 }
  .report button { white-space: normal }
  .scene { order: 1; overflow: hidden; border-radius: 12px }
}

/* A phone that's on its side has the board on the left. */
@media (orientation: landscape) and (max-width: 1100px) and (max-height: 500px) {
  html { scroll-padding-top: 0 }
  main { padding-left: 52vw }
  #board { position: fixed; top: 50%; left: 4px; width: min(52vw - 8px, 100dvh * 900 / 520); translate: 0 -50% }
}
