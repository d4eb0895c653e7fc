@import "stet/look";

/* Acacia green on sand. The build works out the other colors, for light and dark, from this one. */
@palette { color: #3d6b2f; gray: warm }

:root {
  --font-size: 15px;
  --font-heading: "Iowan Old Style", Charter, Georgia, "Noto Serif", serif;
  --sand: light-dark(#f6efe0, #26221a);
  --deep-sand: light-dark(#ebdfc4, #383123);
  --laterite: light-dark(#b9693a, #9c5a33);
}

h1, h2, h3, p, q { overflow-wrap: anywhere }
.list small { white-space: normal }
.tight { --gap: .5rem }
.two-lines > small { display: block; font: .85rem/1.4 var(--font-sans); color: var(--muted-foreground) }
.row-end { display: grid; justify-items: end; gap: .25rem; align-self: start }
.two-columns { display: grid; gap: 2.5rem; align-items: start }
@media (min-width: 64rem) { .two-columns { grid-template-columns: minmax(0, 4fr) minmax(0, 3fr) } }

/* The frame */
.shell > header { background: var(--sand) }
.shell > header nav a[aria-current] { background: var(--deep-sand) }
main section { border-top-color: var(--laterite) }
.refusal { max-width: 40rem; margin: 3rem auto }
.brand { font-family: var(--font-heading) }
.account { flex-wrap: nowrap; justify-content: space-between }
.account a { display: flex; align-items: center; gap: .6rem; min-width: 0; color: inherit; text-decoration: none }
.account small { display: block; color: var(--muted-foreground) }

/* Questions */
textarea { min-height: 6rem }
.field-pair { display: grid; grid-template-columns: repeat(auto-fit, minmax(min(15rem, 100%), 1fr)); gap: 1rem }
.day-field { display: grid; grid-template-columns: minmax(0, 1fr) auto; align-content: start; align-items: end; column-gap: .5rem }
.day-field > button { grid-area: 1 / 2 }
.day-field > .field-error { grid-column: 1 / -1 }
.question q { display: block; quotes: none; white-space: pre-line }
.question small { display: block; color: var(--muted-foreground) }
.misfit, .attempts { margin-top: .35rem; padding-inline-start: .6rem; border-inline-start: 3px solid var(--laterite) }
.misfit p, .attempts p { white-space: pre-line }
.attempts small { color: var(--muted-foreground) }
.sent-back .badge { flex: none }

.topic-choice { display: grid; gap: .6rem; padding: .75rem 1rem; border-radius: var(--radius); background: var(--sand) }
.wait { flex: none; white-space: nowrap }

/* An answer is read aloud, often outdoors, so it's the largest text on its screen. */
.answer { margin: 0; padding: 1rem 1.25rem; border-radius: var(--radius); background: var(--sand) }
.answer p { max-width: 68ch; font: 1.15rem/1.55 var(--font-heading); white-space: pre-line }
.answer figcaption { margin-top: .6rem; font-size: .85rem; color: var(--muted-foreground) }

/* Visits */
.card-title { display: flex; align-items: baseline; justify-content: space-between; gap: 1rem }
.card-title button { flex: none }
.card-title a { color: inherit; text-decoration: none }
.card-title a:hover { text-decoration: underline }
.village-cards { display: grid; grid-template-columns: repeat(auto-fill, minmax(min(18rem, 100%), 1fr)); gap: 1rem; padding: 0; list-style: none }
.village-card { position: relative; isolation: isolate; --gap: .9rem }
.village-card:hover { border-color: var(--primary) }
.village-card h2 { font-size: 1.4rem }
.village-card a::after { content: ""; position: absolute; inset: 0; z-index: 1 }
.owed strong { font-size: 1.1rem }
.deliveries { display: grid; gap: 1rem; margin-top: 1rem; padding: 0; list-style: none; counter-reset: delivery }
.delivery { --gap: .75rem; break-inside: avoid }
.delivery .alert { max-width: none }
.delivery h3 { font-size: 1.2rem }
.delivery h3::before { counter-increment: delivery; content: counter(delivery) ". "; color: var(--muted-foreground) }
.telling-form { padding-top: 1rem; border-top: 1px solid var(--border) }
.outcome legend { margin-bottom: 0; padding-bottom: 0; overflow-wrap: anywhere; white-space: pre-line }
.outcome .row, .printed-outcomes .row { gap: .5rem 1.5rem }
.outcome .row label { gap: .4rem }

/* The inbox */
.unsorted > li { align-items: start }
.unsorted input { margin-top: .2rem }
.gather { font-size: .85rem }
.selection { position: sticky; bottom: calc(var(--look-bars, 0px) / 2 + 1rem); padding: .75rem 1rem; box-shadow: 0 4px 20px #0003 }
.group-dialog { width: 38rem }
.chosen { max-height: 12rem; overflow: auto; padding: .75rem 1rem; border-radius: var(--radius); background: var(--sand) }
.existing { padding-top: 1rem; border-top: 1px solid var(--border) }
.two-lines.suggestion > small { display: -webkit-box; -webkit-box-orient: vertical; -webkit-line-clamp: 3; overflow: hidden }

/* Topics */
.heard-count { vertical-align: middle; display: inline-flex; align-items: center; gap: .6rem }
.heard-count progress { width: 5rem }
.answer-field { min-height: 12rem }
.standings { display: grid; gap: 1.5rem; margin-top: 1rem; padding: 0; list-style: none }
.standing { padding-inline-start: 1rem; border-inline-start: 3px solid var(--border) }
.standing.heard { border-color: var(--primary) }
.standing .row-end { flex: none }
.told { font-size: .9rem; color: var(--primary-text) }

/* Waits */
.strip { position: relative; min-width: 12rem; height: 1.25rem; margin-inline: .4rem; border-radius: .25rem; background: var(--muted) }
.zone { position: absolute; inset-block: 0; inset-inline-end: 0; border-start-end-radius: inherit; border-end-end-radius: inherit }
.swatch { width: .9rem; height: .9rem; border-radius: 2px }
.zone.behind, .swatch.behind { background: light-dark(#f8e7bd, #4a3a14) }
.zone.neglected, .swatch.neglected { background: light-dark(#f5cdbf, #572a1e) }
.dot { display: inline-block; width: .75rem; height: .75rem; border: 2px solid var(--foreground); border-radius: 50%; background: var(--background) }
.dot.ready { background: var(--foreground) }
.strip .dot { position: absolute; top: .25rem; margin-inline-start: -.375rem }
.legend { --gap: .25rem 1rem; font-size: .85rem; color: var(--muted-foreground) }
.legend > span { display: flex; align-items: center; gap: .35rem }
.months { display: flex; max-width: 48rem; padding: 0; list-style: none; text-align: center }
.months li { flex: 1; min-width: 0 }
.months small { display: block; color: var(--muted-foreground) }
.plot { display: flex; align-items: end; justify-content: center; height: 9rem; margin-block: 1.5rem .4rem; border-bottom: 1px solid var(--border) }
.bar { position: relative; width: 55%; border-radius: 4px 4px 0 0; background: var(--primary) }
.bar b { position: absolute; inset: auto -1.5rem 100%; font-size: .8rem; white-space: nowrap }

/* A list is printed for villages that have no signal, with lines to write on. */
.write-in { max-width: none; padding-top: .5rem; border-bottom: 1px dotted; color: var(--muted-foreground) }
.tick-box::before { content: ""; display: inline-block; width: .9em; height: .9em; margin-inline-end: .4em; border: 1px solid; vertical-align: -.1em }
@media screen { .print-only { display: none } }
@media print { .no-print, .shell > header { display: none } }

/* Signing in */
.welcome { display: grid; grid-template-columns: repeat(auto-fit, minmax(min(20rem, 100%), 1fr)); gap: 2rem 3rem; align-items: center; align-content: center; max-width: 62rem; min-height: 100dvh; margin-inline: auto; padding: 1.5rem }
.welcome h1 { font-size: 2.4rem }
.welcome h1 + p { font-size: 1.1rem; color: var(--muted-foreground) }
.landscape { width: 100%; height: auto; border-radius: 1rem }
.sign-in { width: 100%; max-width: 24rem; margin-inline: auto }
.signed-out { visibility: hidden }
.sign-in-again { width: 26rem; border: 0; background: none; box-shadow: none }
.sign-in-again[open] { display: grid; gap: 1rem }
.sign-in-again > .row { order: -1 }
.sign-in-again::backdrop { background: var(--background) }
fieldset[name=code] { display: contents }
