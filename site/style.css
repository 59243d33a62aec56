@import "stet/look";

@palette { color: #4338ca }

:root {
  --crowd: light-dark(#b45309, #fbbf24);
  --radius: 0.6rem;
  --font-size: 15px;
}

/* People write the names, titles and reasons, so a word may be of any length. */
main :is(h1, h2, small, figcaption), dialog hgroup, td.wrap, .prose { overflow-wrap: anywhere }
.person .name { min-width: 0; max-width: 14rem; white-space: normal; overflow-wrap: break-word }
header .person .name { max-width: 10rem; overflow: hidden; white-space: nowrap; text-overflow: ellipsis }

.person { display: inline-flex; align-items: center; gap: 0.6rem; color: inherit; font-weight: 500; text-decoration: none }
.person:hover .name { text-decoration: underline }
.prose { max-width: 46rem; white-space: pre-line }
.points { font-weight: 600; font-variant-numeric: tabular-nums }
.columns { --column-width: 22rem; align-items: start }
.own-history { --plot-height: 8rem }
.history > li > strong { width: 3.2rem; font-size: 1.2em; font-variant-numeric: tabular-nums }
figure { margin: 0 }
figcaption { gap: 0.25rem 1.25rem; justify-content: center; font-size: 0.8rem }
.rank { display: inline-grid; flex: none; place-items: center; min-width: 1.5rem; height: 1.5rem; border-radius: 0.4rem; color: var(--muted-foreground); font-size: 0.8rem; font-weight: 650 }
.rank-1 { background: #fcd34d; color: #422006 }
.rank-2 { background: #d4d4d8; color: #18181b }
.rank-3 { background: #f0bf9b; color: #431407 }
tr:has(.person[aria-pressed=true], .person.picked) { --row-background: color-mix(in srgb, var(--primary) 9%, var(--background)) }
.earnings { text-align: end }
.clarification { padding-inline-start: 0.9rem; border-inline-start: 3px solid var(--primary-text) }
.season-menu a { max-width: min(22rem, 85vw); white-space: normal; overflow-wrap: anywhere }
.season-menu [aria-current] { color: var(--primary-text); font-weight: 650 }
.season-questions > header label { min-width: 0; max-width: min(20rem, 100%) }
.season-questions > header select { width: 100%; min-width: 0; text-overflow: ellipsis }
.season-total { max-width: none; font-size: 1.1rem; font-weight: 600; text-align: end; overflow-wrap: anywhere }
.season-total .points { margin-inline-start: 0.5rem; white-space: nowrap }
.form-column { max-width: 40rem }

/* A data table's rows are cards at this width. Those of the standings take just two lines. */
@media (max-width: 48rem) {
  .standings tbody tr { display: grid; grid-template: "who who who points" "sure right verdict verdict" / auto auto minmax(0, 1fr) auto; gap: 0 0.6rem; padding-block: 0.5rem }
  .standings td:not(.wide-only) { display: flex; align-self: center; gap: 0.25em; width: auto; min-width: 0; margin: 0; padding: 0; white-space: nowrap }
  .standings tbody td::before { content: none }
  .standings td:first-child { grid-area: who }
  .standings td.card-top { grid-area: points; justify-content: end }
  .standings td.sure { grid-area: sure }
  .standings td.right { grid-area: right }
  .standings td.verdict { grid-area: verdict; justify-content: end }
  .standings td:is(.sure, .right) { color: var(--muted-foreground) }
  .standings td.sure::after { content: "sure" }
  .standings td.right::after { content: "right" }
  .standings .person { min-width: 0 }
  .standings .person .name { max-width: none; overflow: hidden; white-space: nowrap; text-overflow: ellipsis }
}

.welcome { display: grid; grid-template-columns: repeat(auto-fit, minmax(min(20rem, 100%), 1fr)); gap: 2.5rem; place-content: center; align-items: center; min-height: 100dvh; max-width: 60rem; margin-inline: auto; padding: 1.5rem }
.welcome h1 { font-size: 3rem }
.welcome .pitch { font-size: 1.125rem }
.welcome .pitch svg { width: 3rem; height: 3rem; color: var(--primary-text) }
.sign-in { width: 100%; max-width: 24rem; margin-inline: auto }
.signed-out { visibility: hidden }
.sign-in-again { width: 26rem; border: 0; background: none; box-shadow: none }
.sign-in-again[open] { display: grid; gap: 1rem }
.sign-in-again > .row { order: -1 }
.sign-in-again::backdrop { background: var(--background) }

/* A named fieldset stands in for a field that isn't always drawn. */
fieldset[name] { display: contents }
