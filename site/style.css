@import "stet/look";

/* The green of the benches, on paper. `stet doc PAGE-PARTS.look` has the other settings, and the classes. */
@palette { color: #1d5c43; gray: warm }

:root {
  --font-heading: "Iowan Old Style", "Palatino Linotype", Palatino, Georgia, serif;
  --radius: 0.5rem;
}

.shell > header, .shell > header > nav { background: #153f2f }
.shell > header nav :is(a, svg) { color: #cfe0d6 }
.shell > header nav a[aria-current] { background: rgb(255 255 255 / 0.14); color: white }
.stats { margin-block-end: 2rem }
.brand { font-family: var(--font-heading); font-size: 1.15rem }
.slim { max-width: 28rem }

/* The sides are blue and rust, which can be told apart with any common color blindness. */
.government { --side: light-dark(#27599b, #7fb0f0) }
.opposition { --side: light-dark(#b4501a, #f0a070) }
.side-label, .side-text { color: var(--side); font-weight: 500; white-space: nowrap }
.side-label::before {
  content: "";
  display: inline-block;
  width: 0.6em;
  height: 0.6em;
  margin-inline-end: 0.45em;
  border-radius: 2px;
  background: var(--side);
}

.field-pair { display: grid; grid-template-columns: 1fr 1fr; gap: 1rem }
.problem { max-width: 36rem; margin: 12vh auto; padding-inline: 1rem; text-align: center }

/* The order paper */
.sitting { display: grid; grid-template-columns: 11rem 1fr; gap: 0 1.5rem; padding-block: 0.75rem }
.sitting + .sitting { border-top: 1px solid var(--border) }
.sitting h2 { padding-top: 0.6rem; font-family: var(--font-heading); font-size: 1.2rem }
.sitting h2 small { display: block; color: var(--muted-foreground); font: 0.9rem/1.6 var(--font-sans) }
.sitting li > time { align-self: start; min-width: 3rem; font-variant-numeric: tabular-nums }
.sitting li a:not(:hover) { text-decoration: none }
.sitting li small { white-space: normal }
.sitting li > div { flex: 1; overflow-wrap: anywhere }

/* Absences */
.absence > * { margin-block: 0 }
.absence > header { align-items: start }
.absence hgroup { flex: 1; min-width: 12rem }
.reason { display: flex; gap: 0.4em; align-items: baseline; overflow-wrap: anywhere }
.reason svg { flex: none; width: 0.85em; height: 0.85em }
.comeback :is(p, .list) { margin-block: 0 }
.comeback .list { max-height: 40vh; overflow-y: auto }
.comeback li :is(strong, small) { white-space: normal; overflow-wrap: anywhere }

/* Pairing */
.two-columns { display: grid; grid-template-columns: minmax(0, 3fr) minmax(0, 2fr); gap: 2rem 3rem; align-items: start }
.two-columns > .stack { --gap: 2rem }
.two-columns section.stack { --gap: 0.75rem }
.news { padding-block: 0.75rem }
.news ul { display: grid; gap: 0.4rem; max-height: 14rem; overflow-y: auto; margin: 0.25rem 0; padding: 0; list-style: none }
.news li { display: flex; gap: 0.6rem; align-items: baseline }
.news li::before { content: ""; flex: none; width: 0.5em; height: 0.5em; border-radius: 50%; background: var(--success-mark) }
.news li.setback::before { background: var(--warning-mark) }
.news li > span { flex: 1; overflow-wrap: anywhere }
.news time { color: var(--muted-foreground); font-size: 0.92em }
.missed > li { flex-wrap: wrap; row-gap: 0.35rem }
.missed > li > div:first-child { flex: 1 1 12rem; overflow-wrap: anywhere }
.badge.favor { height: auto; white-space: normal; overflow-wrap: anywhere }
.pair-actions { display: flex; flex: 1 1 100%; flex-wrap: wrap; gap: 0.5rem; align-items: center }
.pair-actions p { flex: 1 1 14rem; color: var(--muted-foreground); font-size: 0.92em }
.pair-actions.asked { padding: 0.5rem 0.75rem; border-radius: var(--radius); background: var(--warning-soft) }
.pair-actions.asked p { color: var(--foreground) }
.proposal { display: grid; gap: 0.75rem; max-width: none; margin: 0 }
.proposal.received { border-color: var(--primary); box-shadow: 0 0 0 1px var(--primary) }
.proposal.sent, .proposal.own-request { border-style: dashed; background: none }
.proposal > p { margin: 0 }
.requests { display: grid; grid-template-columns: repeat(auto-fill, minmax(min(20rem, 100%), 1fr)); gap: 0.75rem; align-items: start }
.opponent { display: flex; gap: 0.75rem; align-items: center }
.opponent hgroup { gap: 0 }
.opponent p { margin: 0 }
.choices { display: grid; gap: 0.5rem; margin: 0; padding: 0; list-style: none }
.vote-line { display: flex; flex: 1; flex-wrap: wrap; justify-content: space-between; gap: 0 1rem; align-items: baseline }
.vote-line small { color: var(--muted-foreground) }
.vote-line small.warning { flex-basis: 100%; color: var(--warning) }

/* The forecast */
.forecast tr:has(.upset) { --row-background: color-mix(in oklab, var(--destructive-soft) 55%, transparent) }
.margin-cell { display: inline-flex; gap: 0.75rem; align-items: center }
.margin-cell > .side-text { min-width: 8.5rem; text-align: start }
.margin-bar { position: relative; width: 7rem; height: 0.6rem; border-radius: 2px; background: var(--secondary) }
.margin-bar > span { position: absolute; inset-block: 0; background: var(--side) }
.margin-bar > .government { right: 50% }
.margin-bar > .opposition { left: 50% }
.margin-bar::after { content: ""; position: absolute; inset: -3px auto -3px 50%; border-left: 1px solid var(--input) }
.vote-links { display: grid; gap: 0.2rem; margin: 0; padding: 0; list-style: none }
.vote-links a:not(:hover) { text-decoration: none }

@media (min-width: 48rem) {
  .forecast td, .absences td { padding-block: 0.7rem }
}

/* One vote */
.outlook { display: grid; grid-template-columns: minmax(0, 1fr) minmax(0, 1fr); gap: 1.5rem 3rem; align-items: center }
.reckoning h2 { font-family: var(--font-heading); font-size: 2rem }
.reckoning h2 span { font-weight: inherit }
.bench { display: grid }
.chamber { margin: 0 }
.chamber svg { display: block; width: 100%; height: auto }
.chamber text { fill: var(--foreground); font: 700 26px var(--font-heading) }
.seat { fill: var(--side); stroke: var(--side); stroke-width: 1.2 }
.seat.paired { fill-opacity: 0.28; stroke: none }
.seat.unmatched { fill: transparent }
.chamber figcaption { display: flex; flex-wrap: wrap; justify-content: center; gap: 0.25rem 1.25rem; margin-top: 0.75rem; color: var(--muted-foreground) }
.chamber figcaption span::before {
  content: "";
  display: inline-block;
  box-sizing: border-box;
  width: 0.8em;
  height: 0.8em;
  margin-inline-end: 0.4em;
  border-radius: 50%;
  background: currentColor;
}
.chamber figcaption .paired::before { opacity: 0.3 }
.chamber figcaption .unmatched::before { border: 1.5px solid; background: none }

@media (max-width: 48rem) {
  .two-columns, .outlook { grid-template-columns: minmax(0, 1fr) }
  .sitting { grid-template-columns: minmax(0, 1fr) }
  .sitting li { display: grid; grid-template-columns: auto minmax(0, 1fr) auto; row-gap: 0.35rem }
  .sitting li > .badge { grid-area: 2 / 2; justify-self: start }
  .absence li { flex-wrap: wrap; row-gap: 0.35rem }
  .absence li > div { flex-basis: 100% }
}

/* Signing in */
.lobby { padding-top: 8vh }
.welcome { max-width: 24rem; margin: 0 auto 1.75rem; text-align: center }
.welcome svg { width: 3rem; height: 3rem; margin-inline: auto; color: var(--primary-text) }
.sign-in { width: 100%; max-width: 24rem; margin-inline: auto }
.signed-out { visibility: hidden }
.sign-in-again { width: 26rem; border: 0; background: none; box-shadow: none }
.sign-in-again[open] { display: grid; gap: 1rem }
.sign-in-again > .row { order: -1 }
.sign-in-again::backdrop { background: var(--background) }
fieldset[name=code] { display: contents }
