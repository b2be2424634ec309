@import "stet/look";

@palette { color: #e9b44c; gray: cool }

:root {
  --font-heading: "Iowan Old Style", "Palatino Linotype", Palatino, Georgia, serif;
  --night: #0a0c22;
  --cream: #f8f1e4;
  --mist: #b4bde0;
  --gold: #ffd166;
}

/* The picture fills the window. The header lies over its sky, and the advice over its bedrock. */
main {
  display: grid;
  grid-template: "stage" minmax(0, 1fr) "footer" auto / minmax(0, 1fr);
  height: 100dvh;
  background: var(--night);
  color: var(--cream);
  font-variant-numeric: tabular-nums;
  -webkit-user-select: none;
  user-select: none;
}

#stage { grid-area: stage; width: 100%; height: 100%; touch-action: none; cursor: crosshair; }

main > header {
  grid-area: stage;
  place-self: start;
  z-index: 1;
  width: min(48vw, 31rem);
  margin: 2vh 0 0 clamp(50vw, 98vw - 31rem, 56vw);
  pointer-events: none;
  transition: opacity 0.8s;
}
main > header.outshone { opacity: 0; }

h1 { margin: 0 0 0.3em; font-size: clamp(1.1rem, 4.6vmin, 2.4rem); font-weight: 500; }

.gauges { display: grid; grid-template-columns: repeat(3, 1fr); gap: 1rem; margin: 0; }
.gauge dt { color: var(--mist); font-size: 0.8rem; white-space: nowrap; }
.gauge dd { margin: 0; font-size: 1.25rem; font-weight: 600; line-height: 1.3; }
.gauge.daylight { --bar: #ffb37a; }
.gauge.showing { --bar: var(--gold); }
.gauge.warmth { --bar: #fa5c7a; }
.gauge.blue { --bar: #4a84ff; color: #9cc2ff; }
.bar { display: block; height: 5px; border-radius: 3px; overflow: hidden; background: #ffffff26; }
.bar span { display: block; height: 100%; background: var(--bar); }

.tally { display: flex; flex-wrap: wrap; gap: 0 1rem; margin: 0; }
.tally div { display: flex; flex: 1; align-items: baseline; gap: 0.4em; white-space: nowrap; }
.tally dt { color: var(--mist); font-size: 0.8em; }
.tally dd { margin: 0; font-weight: 600; }
header .tally { margin-top: 0.3rem; }

.advice {
  grid-area: stage;
  place-self: end center;
  margin: 0;
  padding: 0.2em 1em;
  border-radius: 1em;
  background: #0a0c22d9;
  font: italic clamp(0.9rem, 2.6vmin, 1.25rem) / 1.3 var(--font-heading);
  text-align: center;
  pointer-events: none;
}

.welcome {
  grid-area: stage;
  place-self: end center;
  margin: 0 0 2rem;
  padding: 0.15em 1em;
  border-radius: 1em;
  background: #0a0c22d9;
  font: clamp(0.9rem, 3vmin, 1.4rem) / 1.3 var(--font-heading);
  text-align: center;
  pointer-events: none;
}
.welcome b { margin-right: 0.5em; color: var(--gold); font-weight: 500; }

main > footer {
  grid-area: footer;
  display: flex;
  flex-wrap: wrap;
  align-items: center;
  justify-content: space-between;
  gap: 0.25rem 1rem;
  padding: 0.4rem 1rem;
  color: var(--mist);
  font-size: 0.8rem;
}

.legend { display: flex; flex-wrap: wrap; gap: 0.25rem 1rem; margin: 0; padding: 0; list-style: none; }
.legend li { margin: 0; }
.legend b { color: var(--cream); font-weight: 600; }
.legend li::before {
  content: "";
  display: inline-block;
  width: 1em;
  height: 1em;
  margin-right: 0.4em;
  border: 1px solid #ffffff99;
  border-radius: 50%;
  background: var(--swatch);
  vertical-align: -0.15em;
}
.salt { --swatch: #f5e6c4; }
.cold { --swatch: #2a5c4e; }
.hollow { --swatch: #12203f; }
.refrozen { --swatch: #60d2d0; }

/* Its width is fixed, so that changing digits can't rewrap the footer and resize the picture. */
.water-count { width: 17rem; margin: 0; white-space: nowrap; }

.tools { display: flex; }

dialog { border: 1px solid #e9b44c55; background: linear-gradient(#1b1c48, #101230); }
dialog h2 { font: 2.1rem / 1.1 var(--font-heading); }

/* The browser scrolls to the focus, so a dialog opens at its start only if its main button is already in view. */
dialog.pause, .account { display: flex; flex-wrap: wrap; gap: 0.9rem 0.5rem; }
:is(dialog.pause, .account) > * { margin: 0; }
:is(dialog.pause, .account) > :not(button) { width: 100%; }
:is(dialog.pause, .account) > .primary { position: sticky; bottom: 0; }

/* On a phone the main button is a bar, and the words that scroll under it fade out. */
@media (max-width: 600px), (max-height: 560px) {
  :is(dialog.pause, .account) > .primary { width: 100%; box-shadow: 0 0.6rem 0.5rem 1rem #101230; }
  :is(dialog.pause, .account) > .primary ~ button { position: relative; }
}

dialog.pause li + li { margin-top: 0.5em; }
dialog.pause b { color: var(--gold); }

dialog.evening {
  display: flex;
  align-items: safe center;
  gap: 1rem 2rem;
  width: fit-content;
  max-width: 94vw;
  padding: clamp(1rem, 4vmin, 2rem);
  --portrait-width: min(15vw, 30vh);
}
.portraits { display: flex; gap: 0.6rem; margin: 0; }
.portraits figure { width: var(--portrait-width); margin: 0; text-align: center; }
.portraits canvas, .unpainted div { display: block; width: 100%; height: auto; aspect-ratio: 1 / 2; }
.portraits figcaption { margin-top: 0.4rem; color: var(--gold); font: 1.1rem var(--font-heading); }
.unpainted div { border: 2px dashed #b4bde044; border-radius: 50% 50% 0 0 / 25% 25% 0 0; }
.unpainted figcaption { color: var(--mist); }
.account { width: 22rem; min-width: 0; max-width: 100%; }
.account small { margin-bottom: -0.7rem; color: var(--mist); }
.parts { display: grid; grid-template-columns: repeat(5, 1fr); gap: 0.6rem; padding-bottom: 0.6rem; }
.parts dd { font-size: 1rem; }

.star svg { display: block; width: 1.3em; height: 1.3em; color: var(--mist); stroke-width: 1.5; }
.star.lit svg { color: var(--gold); fill: currentColor; }
.earned { display: grid; gap: 0.2rem; padding: 0; list-style: none; }
.earned li { display: flex; align-items: center; gap: 0.5em; margin: 0; }
.earned .star { font-size: 1.3em; }
.earned .missed { color: var(--mist); }
.ending { padding: 0.6rem 0.9rem; border: 1px solid var(--gold); border-radius: 0.6rem; background: #ffd1661a; }
.ending h3 { margin: 0; font: 1.1rem / 1.2 var(--font-heading); }
.ending b { display: block; color: var(--gold); font-size: 2rem; font-weight: 500; }
.ending p { margin: 0.3rem 0 0; }

dialog.map { width: 58rem; max-width: 96vw; max-height: 96dvh; padding: clamp(0.6rem, 2.5vmin, 1.25rem); }
.map > .row { align-items: baseline; gap: 0 1rem; }
.map h2 { margin: 0; font-size: clamp(1.2rem, 4vmin, 1.8rem); }
.map p { margin: 0; color: var(--gold); }
.map ol { display: grid; grid-template-columns: repeat(auto-fit, minmax(16rem, 1fr)); gap: 0.5rem; margin: 0.6rem 0 0; padding: 0; list-style: none; }
.map li { display: grid; margin: 0; }
.place {
  display: grid;
  grid-template: "picture picture" "name stars" "times state" / minmax(0, 1fr) auto;
  align-items: center;
  gap: 0 0.5rem;
  padding: 0.3rem 0.6rem;
  border: 1px solid #b4bde033;
  border-radius: 0.6rem;
  background: var(--night);
  text-align: start;
}
.place:enabled:hover { background: #232848; }
.place[aria-current="true"] { border-color: var(--gold); }
.place:disabled { color: var(--mist); opacity: 1; }
.place:disabled canvas { opacity: 0.45; }
.place canvas { grid-area: picture; width: 100%; height: auto; }
.place b { grid-area: name; font: 1.05rem / 1.3 var(--font-heading); }
.place .stars { grid-area: stars; display: flex; justify-self: end; font-size: 0.8rem; }
.place .times { grid-area: times; color: var(--mist); font-size: 0.8rem; }
.place .state { grid-area: state; display: flex; align-items: center; justify-self: end; gap: 0.3em; font-size: 0.8rem; }
.place:enabled .state { color: #60d2d0; }
.place .state svg { width: 1em; height: 1em; }

/* On a phone the map is a list, with each picture beside its words. */
@media (max-width: 600px), (max-height: 560px) {
  .place { grid-template: "picture name name" "picture times times" "picture stars state" / 6rem auto minmax(0, 1fr); }
  .place .stars { justify-self: start; }
}

/* A tall window has room for everything to stand clear of the picture. */
@media (orientation: portrait) {
  main { grid-template: "header" auto "stage" minmax(0, 1fr) "advice" 3.4rem "footer" auto / minmax(0, 1fr); }
  main > header { grid-area: header; place-self: stretch; width: auto; margin: 1rem 1rem 0.25rem; }
  h1 { font-size: 1.8rem; }
  dialog.evening { flex-direction: column; --portrait-width: min(26vw, 22vh); }
  .advice { grid-area: advice; align-self: center; font-size: 1.1rem; }
  .welcome { margin: 0; }
  main > footer, .legend { justify-content: center; text-align: center; }
}

/* On an upright phone the picture is just as tall as its width calls for, and the gauges have the rest. */
@media (max-aspect-ratio: 2 / 3) {
  main { grid-template-rows: minmax(min-content, 1fr) minmax(0, calc(100vw * 800 / 960)) 3.4rem auto; }
  main > header { display: flex; flex-direction: column; gap: 1dvh; margin: 1.5dvh 1rem 0.5dvh; }
  h1 { margin: 0; font-size: min(8vw, 4dvh); line-height: 1.1; }
  .gauges { flex: 1; align-content: space-evenly; gap: 0 1rem; }
  .gauges dd { font-size: min(8vw, 4dvh); }
  .gauges .bar { height: 1.3dvh; border-radius: 1dvh; }
  header .tally { flex-wrap: nowrap; gap: 0.5rem; margin: 0; font-size: min(5vw, 2.6dvh); }
}

/* A taller one has a whole row for each. */
@media (max-aspect-ratio: 3 / 5) and (min-height: 700px) {
  .gauges { grid-template-columns: 1fr; }
  .gauges .gauge { display: grid; align-items: baseline; }
  .gauges dt, .gauges dd { grid-area: 1 / 1; }
  .gauges dt { font-size: min(5vw, 2.3dvh); }
  .gauges dd { font-size: min(9vw, 10dvh - 11.5vw); line-height: 1.15; text-align: end; }
}

@media (max-height: 560px) and (orientation: landscape) {
  /* Here the picture is so small that the advice or a gauge over it could hide the tongue. */
  main { grid-template: "stage header" minmax(0, 1fr) "advice advice" 1.2rem "footer footer" auto / minmax(0, 1fr) auto; }
  main > header { grid-area: header; width: 7rem; margin: 0.4rem 0.75rem 0; }
  h1 { font-size: 1rem; line-height: 1.1; }
  .gauges { grid-template-columns: 1fr; gap: 0.2rem; }
  .advice { grid-area: advice; padding-block: 0; }
  .welcome { margin: 0; }
  .gauge dt, main > footer { font-size: 0.7rem; }
  .gauge dd { font-size: 0.9rem; }
  header .tally { display: block; font-size: 0.8rem; line-height: 1.2; }
  .water-count { display: none; }
  dialog.evening { gap: 1rem; }
  .parts { gap: 0.3rem; }
  .account { gap: 0.5rem; }
  .account small { margin: 0; }
}
