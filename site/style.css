@import "stet/look";

@palette { color: #f5a83c; gray: cool }

:root {
  color-scheme: dark;
  --font-heading: "Iowan Old Style", "Palatino Linotype", Palatino, Georgia, "Liberation Serif", serif;
  --font-size: 15px;
  --background: light-dark(#fff, #0b0c12);
  --lamp: #ffc86e;
  --chalk: #f3f1ea;
  --load: #4fbfc0;
  --miss: #ff8087;
  --panel: #151823;
  --edge: #292e3f;
}

h2, h3 { font-family: var(--font-heading) }

/* The stage is 960 pixels wide in a window of 1360, with the panel beside it. A low window
   narrows the page, so that the wheels are never below its edge. */
.night {
  display: grid;
  grid-template-columns: minmax(0, 1fr) 332px;
  gap: 16px 20px;
  align-items: start;
  max-width: clamp(900px, (100dvh - 90px) * 1.6 + 400px, 1700px);
  margin-inline: auto;
  padding: 20px 24px 40px;
}

.night > header, .logbook, .history, .about { grid-column: 1 / -1 }
.night > header { display: flex; gap: 12px; align-items: center }

/* Each train is a little crack of its own width, which lights up once it's done. */
.timetable { display: flex; gap: 7px; margin: 0 0 0 auto; padding: 0; list-style: none }
.timetable li { height: 24px; margin: 0; border-radius: 1px; background: #363c52 }
.timetable .done { background: var(--lamp); box-shadow: 0 0 8px #f5a83c88 }

.logbook, .about { margin-top: 16px }
.logbook h2, .history section > h2, .about h2 { margin: 0 0 6px; font-size: 1.25rem }
.about { display: grid; grid-template-columns: repeat(auto-fit, minmax(260px, 1fr)); gap: 16px 40px }
.about p { margin: 0; color: var(--muted-foreground); font-size: 0.92rem }

h1 { margin: 0; color: var(--lamp); font-size: 1.9rem }

#stage { display: block; width: 100%; height: auto; border-radius: 12px; background: #10131c }

.panel {
  display: flex;
  flex-direction: column;
  gap: 14px;
  align-self: stretch;
  padding: 20px;
  border: 1px solid var(--edge);
  border-radius: 12px;
  background: var(--panel);
}

#stage:focus { outline: none }
#stage.drawing { touch-action: none }

.panel h2, .panel p, .panel ul { margin: 0 }
.panel h2 { font-size: 1.5rem; line-height: 1.15 }

.panel header { display: flex; align-items: center; justify-content: space-between }
.panel header h3 { margin: 0; color: var(--lamp); font-size: 1.25rem }
.panel header :is(h2, h3):focus { outline: none }

.hints { display: grid; gap: 8px; padding: 0; list-style: none; color: var(--muted-foreground) }
.steps { display: grid; gap: 12px; margin: 0; padding-left: 1.3em; color: var(--muted-foreground) }
.steps li::marker { color: var(--lamp); font-weight: 700 }
.hints b, .steps b { color: var(--chalk) }

.tools { display: grid; grid-template-columns: 1fr 1fr; gap: 8px }
.readout span { display: block }
.readout, .aside { font-size: 0.85rem; font-variant-numeric: tabular-nums }

.proceed, .panel .cue { margin-top: auto; min-height: 46px; font-size: 1.05rem }

/* The button stays in view, so that giving it the focus doesn't scroll the stage away. */
.proceed { position: sticky; bottom: 4px; flex: none }

/* A sticky button can't leave its box, so this keeps it off the tools. */
.hand-in { display: flex; flex: 1; flex-direction: column; gap: inherit }

/* The close-up's switch stays in view with the button, over whatever of the panel is behind them. */
#departure { display: contents }
#departure.with-switch { position: sticky; bottom: 0; display: grid; gap: 6px; margin: 0 -6px -6px; padding: 0 6px 6px; background: var(--panel) }
#departure .switch { min-height: 30px }
#departure.with-switch .proceed { position: static }

.cue { display: grid; place-items: center; color: var(--lamp); font-style: italic }

.unsaved { color: var(--miss) }

.tip { padding-left: 12px; border-left: 2px solid var(--lamp) }

.facts { display: grid; grid-template-columns: 1fr 1fr; gap: 10px; margin: 0 }
.facts div { padding: 10px 12px; border-radius: 8px; background: var(--edge) }
.facts dt { color: var(--muted-foreground); font-size: 0.85rem }
.facts dd { margin: 0; font-weight: 600 }

.mark { display: grid; grid-template-columns: 1fr auto; gap: 6px; align-items: baseline }
.mark > :nth-child(n + 3) { grid-column: 1 / -1 }
.mark h3 { margin: 0; font-size: 1.25rem }
.mark p { color: var(--muted-foreground) }
.score b { color: var(--chalk); font-size: 1.5rem; line-height: 1 }

.meter { height: 5px; border-radius: 3px; background: var(--edge) }
.meter div { height: 100%; border-radius: inherit; background: var(--lamp); transform-origin: left; animation: fill 0.6s ease-out }
@keyframes fill { from { scale: 0 1 } }

.parts { display: flex; align-items: center; color: var(--muted-foreground); font-size: 0.75rem }
.parts span { width: 40px }
.parts ol { display: grid; flex: 1; grid-template-columns: repeat(4, minmax(0, 1fr)); gap: 3px; margin: 0; padding: 0; list-style: none }
.parts li { margin: 0; text-align: center; white-space: nowrap }
.parts svg { display: block; width: 100%; height: 44px; fill: var(--load) }
.parts .misplaced { color: var(--miss) }
.parts .misplaced svg { fill: var(--miss) }

.totals { grid-template-columns: repeat(3, 1fr); gap: 6px }
.totals div { padding: 6px 10px }

.findings { display: grid; gap: 6px }
.findings h3 { margin: 0; color: var(--muted-foreground); font: inherit; font-size: 0.85rem }
.findings p { padding-left: 10px; border-left: 2px solid var(--lamp); font-weight: 600; font-size: 0.92rem; line-height: 1.3 }

.squeezes { display: grid; gap: 3px }
.squeeze { display: grid; grid-template-columns: 88px 1fr 42px; align-items: center; font-size: 0.85rem; line-height: 1.15 }
.squeeze small { display: block; color: var(--muted-foreground); font-size: 0.72rem }
.squeeze .slowed { color: var(--lamp) }
.squeeze b { text-align: right }
.gauge { display: flex; justify-content: center; justify-self: center; width: 68%; height: 16px; border-radius: 2px; background: #1d7580 }
.gauge div { flex: none; max-width: 146%; margin-block: 3px; border: 2px solid var(--chalk); border-radius: 2px }

.history { display: grid; grid-template-columns: 332px minmax(0, 1fr); gap: 24px 20px }
.history .panel { max-height: none }
.chart, .shifts { grid-column: 1 / -1 }
.erase { display: grid; gap: 8px; margin-top: auto; justify-items: start }
.history .findings { gap: 12px }
.history .findings p { font-size: 1.1rem }
.averages .aside { margin: 6px 0 0 }

.chart { padding: 16px 16px 36px; border: 1px solid var(--edge); border-radius: 12px; background: var(--panel) }
.chart header { display: flex; flex-wrap: wrap; gap: 4px 20px; align-items: baseline; justify-content: space-between }
.chart h2 { margin: 0; font-size: 1.25rem }
.chart p { display: flex; gap: 16px; margin: 0; font-size: 0.85rem }
.chart span::before { content: ""; display: inline-block; width: 20px; margin-right: 6px; border-top: 3px solid; vertical-align: middle }
.chart .length { color: var(--lamp) }
.chart .shape { color: var(--load) }
.chart svg { overflow: visible }
.chart > svg { display: block; width: calc(100% - 32px); height: 200px; margin: 20px 0 0 30px }
.chart line { stroke: var(--edge) }
.chart text { fill: var(--muted-foreground); font-size: 0.85rem }
.chart .x { text-anchor: middle }
.chart .y { text-anchor: end; dominant-baseline: middle }
.chart polyline { fill: none; stroke: currentColor; stroke-width: 1.5; stroke-linejoin: round; vector-effect: non-scaling-stroke }
.chart .length polyline { stroke-width: 2.5 }
.chart circle { fill: currentColor }

.shifts .row-link { color: var(--lamp); text-decoration: underline }
.shifts > :nth-child(3) { margin-top: 10px }

/* A card can fill its cell only if the table has a height. */
.averages table { table-layout: fixed; height: 1px }
.averages :is(th, td) { padding: 4px; border: 0; background: none; box-shadow: none; text-align: center }
.averages :is(th, td):first-child { width: 4.4rem; padding-left: 0; text-align: left }
.average { container-type: inline-size; display: grid; gap: 4px; align-content: center; height: 100%; min-height: 96px; padding: 8px 4px; border: 1px solid var(--edge); border-radius: 10px; background: var(--panel) }
.average b { font-size: 1.35rem; line-height: 1.2 }
.average .gauge { width: 60% }
.average p { margin: 0; color: var(--muted-foreground); font-size: 0.8rem }
.average span + span::before { content: "· " }

@container (width < 240px) {
  .average span { display: block }
  .average span + span::before { content: none }
}

@media (width < 900px) {
  .history { grid-template-columns: minmax(0, 1fr) }
}

@media (width < 560px) {
  .averages :is(th, td) { padding: 2px; font-size: 0.85rem }
  .shifts :is(th, td) { padding-inline: 2px; font-size: 0.85rem }
  .shifts :is(th, td):nth-child(2) { display: none }
}

/* An upright phone or tablet has the panel under the stage. So does a window with no room for the
   panel, a scroll bar and a stage of 480 pixels side by side. If it's low, the page narrows to keep
   the stage and the panel's button in view. */
@media (max-width: 1000px) and (orientation: portrait), (width < 900px) and (height > 520px) {
  .night { grid-template-columns: minmax(0, 1fr); gap: 12px; max-width: max(560px, (100dvh - 220px) * 1.6); padding: 12px 10px 32px }
  .panel { padding: 16px }
}

/* Under a wide stage there's little height left, so the drawing's buttons come before its hints. */
@media (560px <= width < 900px) and (height > 520px) {
  .panel:has(.hand-in) { display: grid; grid-template-columns: 1fr 1fr; align-items: center }
  .hand-in { display: contents }
  .hand-in .proceed { position: static; grid-area: 1 / 2 }
  .tools { grid-row: 2; grid-template-columns: repeat(4, auto) }
  .tools, .hints, .unsaved { grid-column: 1 / -1 }
}

@media (max-width: 560px) and (orientation: portrait) {
  h1 { font-size: 1.3rem }
  .timetable { gap: 3px; zoom: 0.7 }
}

/* A phone on its side gives the stage nearly all its height, and the panel scrolls beside it. */
@media (max-height: 520px) and (orientation: landscape) {
  .night { grid-template-columns: minmax(0, calc((100dvh - 16px) * 1.6)) minmax(250px, 1fr); gap: 8px; max-width: none; padding: 8px }
  h1 { font-size: 1.2rem }
  .panel { gap: 8px; max-height: calc(100dvh - 16px); padding: 12px; overflow-y: auto; font-size: 0.85rem }
  .panel h2 { font-size: 1.15rem }
  .night > header { grid-row: 2; margin-top: 24px }
  .tools button { padding-inline: 0; font-size: 0.8rem }
  .logbook, .about { padding-inline: 12px }
}

/* A small window may still have a keyboard, so only a phone goes without the list of keys. */
@media (pointer: coarse) and ((max-width: 560px) or (max-height: 520px)) {
  .keys { display: none }
}

@media (prefers-reduced-motion: reduce) {
  .meter div { animation: none }
}
