@import "stet/look";

@palette { color: #c9432a; gray: warm }

:root {
  --font-heading: "Iowan Old Style", "Palatino Linotype", Palatino, Georgia, "Liberation Serif", serif;
  --radius: 10px;
  --glass: rgb(14 24 48 / 0.74);
}

h2 { font-family: var(--font-heading) }

/* The picture and its controls fill the first screen. */
.camp { display: grid; grid-template-columns: minmax(0, 1fr) min(23rem, 52%); min-height: 100dvh }
.stage { position: sticky; top: 0; height: 100dvh; overflow: hidden; background: #62b4e4; container-type: size }
.stage canvas { display: block; width: 100%; height: 100%; touch-action: none }
.stage .over-pot { cursor: grab }
.stage .over-stove { cursor: ew-resize }
.stage .holding { cursor: grabbing }

/* This shades the top of the sky, so that the title can be read against a cloud. */
.stage::before { content: ""; position: absolute; inset: 0 0 auto; height: 24%; background: linear-gradient(rgb(12 44 104 / 0.62), transparent); pointer-events: none }

/* The camera keeps the pot and the burner in the clearing, between the masthead and the footlights. */
.overlay { position: absolute; inset: 1.1rem 1.25rem 1rem; display: flex; flex-direction: column; pointer-events: none }
.clearing { flex: 1; min-height: 4rem; margin-block: 1px }

.masthead { display: grid; grid-template-columns: minmax(0, 1fr) auto; align-items: start; column-gap: 1rem; color: #fff }
.masthead hgroup, .goal { text-shadow: 0 1px 2px rgb(10 30 70 / 0.55), 0 0 14px rgb(10 30 70 / 0.4) }
.masthead h1 { margin: 0; font-size: clamp(1.05rem, 3.9cqw, 2.4rem); line-height: 1.1; color: inherit }
.masthead p { margin: 0.3rem 0 0; font-size: 0.95rem; color: inherit }
.masthead .goal { margin: 0 }

.readings { grid-area: 1 / 2 / 3; display: flex; gap: 1.2rem; margin: 0; padding: 0.55rem 1rem; border-radius: 14px; background: var(--glass) }
.readings dt { font-size: 0.75rem; color: #cfdaf0 }
.readings dd { margin: 0; min-width: 4.1em; font-size: 1.35rem; font-weight: 650; font-variant-numeric: tabular-nums; white-space: nowrap }
#boils { color: #ffc48a }

/* It has room for the narrator's longest words, so that the pot stays still as they change. */
.footlights { --lines: 2; --padding: 0.6rem; display: flex; justify-content: space-between; align-items: end; gap: 0.75rem; min-height: calc(var(--lines) * 1lh + 2 * var(--padding)); font-size: 0.95rem; line-height: 1.3 }
.narrator { margin: 0; padding: var(--padding) 1rem; border-radius: 14px; background: var(--glass); color: #fff; transition: background 0.3s }
.heat-scale { flex: none; width: min(15rem, 36%); border-radius: 12px; background: var(--glass); fill: #fff; font-size: 5.5px; text-anchor: middle }
.narrator strong { color: #ffd9a8; font-weight: 600 }
.narrator.ready { background: #1f7a3d; font-weight: 650 }

.controls { display: flex; flex-direction: column; padding: 0.25rem 1.4rem; border-left: 1px solid var(--border); container: controls / inline-size }
.control { display: grid; grid-template-columns: minmax(0, 1fr); gap: 0.55rem; padding-block: 0.53rem }
.control + .control { border-top: 1px solid var(--border) }
.control h2 { display: flex; justify-content: space-between; align-items: baseline; margin: 0; font-size: 1.3rem }
.control h2 label { font: inherit }
.control h2 span { font: 600 0.95rem var(--font-sans); font-variant-numeric: tabular-nums; color: var(--primary-text) }
.control .inline { display: grid; grid-template-columns: 4.2rem 1fr; align-items: center }
.control .inline input { grid-area: 1 / 2 }
.control .segmented { display: flex }
.control .segmented button { flex: 1 }
.control [type="range"] { width: 100%; margin: 0 }
/* The lid's figures change several times a second, so they start at a fixed place and keep two lines. */
#lid { flex: 0 1 14.2rem; min-height: 2.25rem; margin-bottom: -0.3rem; line-height: 1.1rem; text-wrap: wrap }
#sticking, #counts-for { min-height: 1lh; margin: 0; font-size: 0.78rem; line-height: 0.9375rem }
#sticking, #counts-for strong { color: var(--primary-text); font-weight: 600; font-variant-numeric: tabular-nums }
.switches { display: grid; grid-template-columns: 1fr 1fr; gap: 0.5rem; padding-block: 0.2rem }
.buttons { display: grid; grid-template-columns: 1fr 1fr; gap: 0.5rem }
.buttons button { padding-inline: 0.25rem }

.gauge { position: relative; height: 1.35rem; border-radius: 6px; background: var(--muted); font-size: 0.7rem; line-height: 1.35rem }
.gauge span { position: absolute; inset-block: 0; border-radius: 6px; white-space: nowrap }
.steam .level { background: light-dark(#9cc6e4, #3f6f95) }
.steam .mark { padding-left: 0.35rem; border-left: 2px solid var(--foreground); border-radius: 0; transition: left 0.2s }
.doneness .level { background: light-dark(#f0c250, #8a6516) }
.doneness .band { border-radius: 0; background: rgb(70 160 90 / 0.3); box-shadow: inset 0 0 0 1.5px #3d9152; text-align: center; font-size: min(0.66rem, 4cqw) }

.trail { position: relative; height: 8.5rem; margin: 0.2rem 0.5rem 0 }
.trail svg { display: block; width: 100%; height: 100% }
.trail .far { fill: var(--muted) }
.trail polyline { fill: none; stroke: var(--muted-foreground); stroke-width: 1.5; vector-effect: non-scaling-stroke }
.trail button {
  position: absolute;
  width: auto;
  padding: 0.2rem 0.55rem;
  border: 1px solid var(--border);
  border-radius: 1rem;
  background: var(--card);
  font-size: 0.78rem;
  white-space: nowrap;
}
.trail .camp-seashore { translate: 0.8rem -0.75rem }
.trail .camp-kathmandu { translate: -60% -2.1rem }
.trail .camp-namche { translate: -0.6rem 0.55rem }
.trail .camp-base_camp { translate: -0.4rem 0.55rem }
.trail .camp-top { translate: calc(-100% - 1.1rem) -0.7rem }
.trail button:hover { border-color: var(--primary) }
.trail button[aria-pressed="true"] { border-color: var(--primary); background: var(--primary); color: var(--primary-foreground) }
.waypoint { position: absolute; width: 7px; height: 7px; translate: -50% -50%; border-radius: 50%; background: var(--foreground) }
.porter { width: 15px; height: 15px; border: 2px solid #fff; background: var(--primary); box-shadow: 0 1px 4px rgb(0 0 0 / 0.4) }

.below { display: grid; grid-template-columns: repeat(auto-fit, minmax(min(30rem, 100%), 1fr)); gap: 2.5rem 3.5rem; max-width: 76rem; margin: auto; padding: 2.5rem 1.4rem 4rem }
.below h2 { margin: 0 0 0.4rem; font-size: 1.5rem }
.below ul { margin: 1.2rem 0 0; padding: 0; list-style: none }
.below li { margin: 0 }

.stamps { display: flex; flex-wrap: wrap; gap: 0.5rem }
.stamps li { display: grid; place-content: center; width: 6.15rem; height: 6.15rem; border: 2px dashed var(--border); border-radius: 50%; color: var(--muted-foreground); font-size: 0.85rem; line-height: 1.3; text-align: center }
.stamps small { color: inherit; font-size: 0.72rem }
.stamps .earned, .stamp { border: 4px double var(--primary-text); color: var(--primary-text); rotate: -7deg }

.bowl polyline { fill: none; stroke-linecap: round; stroke-linejoin: round }
.bowl .smoke { fill: none; stroke: #8a8580; stroke-width: 2.5; stroke-linecap: round }
.bowls { display: grid; grid-template-columns: repeat(auto-fill, minmax(min(15rem, 100%), 1fr)); gap: 0.6rem 1rem }
.bowls li { display: grid; grid-template-columns: 4rem 1fr; align-items: center; gap: 0.7rem }
.bowls small { display: block; color: var(--muted-foreground) }

.chart { --water: light-dark(#1a74b0, #6dbcf0); --boiling: light-dark(#d2571c, #ffa566); --dance: light-dark(#fbe7b4, #4a3c1a) }
.chart svg { width: 100%; margin-top: 1rem; font-size: 11px; fill: var(--muted-foreground) }
.chart line { stroke: var(--border) }
.chart polyline { fill: none; stroke-linejoin: round }
.chart polyline.water { stroke: var(--water); stroke-width: 3 }
.chart polyline.boiling { stroke: var(--boiling); stroke-width: 1.6; stroke-dasharray: 5 4 }
.chart rect.dance { fill: var(--dance) }
.chart .key { display: flex; flex-wrap: wrap; gap: 0.3rem 1.4rem; margin-top: 0.4rem; font-size: 0.85rem }
.key li::before { content: ""; display: inline-block; width: 1.4rem; margin-right: 0.4rem; vertical-align: middle }
.key .water::before { border-top: 3px solid var(--water) }
.key .boiling::before { border-top: 2px dashed var(--boiling) }
.key .dance::before { border-top: 12px solid var(--dance) }

.experiments { grid-column: 1 / -1 }
.experiments ul { display: grid; grid-template-columns: repeat(auto-fit, minmax(min(16rem, 100%), 1fr)); gap: 1.2rem 2.5rem }
.experiments h3 { margin: 0 0 0.3rem; font-size: 1rem; color: var(--primary-text) }
.experiments p { margin: 0 }

.tasting { width: 24rem; text-align: center }
.tasting .bowl { width: 13rem; margin: auto }
.tasting h2 { margin: 0.4rem 0 0; font-size: 2rem }
.tasting p { margin: 0.4rem 0 0 }
.tasting .stamp { width: fit-content; margin: 1rem auto; padding: 0.25rem 0.9rem; border-radius: 8px; font-weight: 700; rotate: -3deg }
.tasting footer { display: flex; justify-content: center; gap: 0.5rem; margin-top: 1.2rem }

/* On a small phone the buttons are taller and can take a row each, so the bowl makes room. */
@media (max-width: 400px) and (max-height: 640px) {
  .tasting .bowl { width: 8rem }
  .tasting footer button { flex-grow: 1 }
}

/* Larger text leaves a narrow window too little room for things to stand side by side. */
@container controls (width < 16rem) {
  .buttons, .switches, .control .inline { grid-template-columns: minmax(0, 1fr) }
  .control .inline input { grid-area: auto }
  .control h2 { flex-wrap: wrap }
  #noodles, #lid { flex-basis: 100% }
  .control > button { white-space: normal }
  .trail .camp-kathmandu { translate: -50% -2.6rem }
  .trail .camp-namche { translate: -35% 0.7rem }
  .trail .camp-base_camp { translate: -30% 0.25rem }
}

/* In a narrow window the controls go below the picture. */
@media (max-width: 760px) and (orientation: portrait), (width < 600px) {
  .chart svg { font-size: 16px; overflow: visible }
  .camp { display: block }
  .controls { border: 0 }
}

/* On a phone the picture stays at the top, and the controls scroll under it. */
@media (max-width: 760px) and (orientation: portrait) {
  html { --stage-height: min(clamp(56dvh, 22rem, 62dvh), 125vw); scroll-padding-top: var(--stage-height) }
  .stage { z-index: 1; height: var(--stage-height) }
}

/* A window that's both narrow and low has no room to keep the picture in sight, so it scrolls away.
   A finger on the picture stirs, so the margins leave somewhere to scroll by. */
@media (width < 600px) and (orientation: landscape) {
  .stage { position: relative; height: clamp(20rem, 100dvh, 22rem); margin-inline: 1.4rem }
}

@container (max-width: 640px) or (max-height: 520px) {
  .overlay { inset: 0.6rem 0.5rem 0.4rem }
  .masthead { column-gap: 0.4rem; padding-inline: 0.2rem }
  .masthead h1 { font-size: clamp(0.85rem, 4.4cqw, 1.2rem) }
  .masthead p { margin-top: 0.15rem; font-size: 0.72rem; line-height: 1.25 }
  .footlights { --padding: 0.3rem; gap: 0.4rem; font-size: 0.75rem }
  .narrator { padding-inline: 0.6rem }
  .heat-scale { max-width: 12rem }
  .readings { gap: 0.5rem; padding: 0.3rem 0.6rem }
  .readings dt { font-size: 0.65rem }
  .readings dd { font-size: 0.92rem }
}

@container (max-width: 430px) {
  .readings { grid-row: 1 }
  .goal { grid-column: 1 / -1 }
}

/* Only larger text makes the picture this narrow. */
@container (width < 15.5rem) { .readings { flex-direction: column; gap: 0.1rem } }

@container (max-width: 480px) { .footlights { --lines: 3 } }
@container (max-width: 340px) { .footlights { --lines: 4 } }

/* A picture this low has too little room between the words, so they lie over it. */
@container (height < 280px) {
  .clearing { position: absolute; inset: -0.6rem 0 -0.4rem }
  .footlights { margin-top: auto }
  .goal { display: none }
}
