@import "stet/look";

@palette { color: #3b4a9e; gray: warm }
:root { --font-heading: Charter, "Bitstream Charter", Georgia, serif }

/* What people wrote wraps, even within a word. The look would cut a list's small print to a line. */
:is(h1, h2, p, blockquote, small, .person, .wrap) { overflow-wrap: anywhere }
.list small, .change { white-space: normal }

/* The bar has just one line, so a long name is shortened there. */
.brand { min-width: 0 }
.shortened { overflow: hidden; white-space: nowrap; text-overflow: ellipsis }
button .shortened { max-width: 10rem }

.welcome { display: grid; justify-items: center; gap: .75rem; max-width: 26rem; margin: 6vh auto 1rem; text-align: center }
.sign-in { width: 100%; max-width: 24rem; margin-inline: auto }
.signed-out { visibility: hidden }
.sign-in-again { width: 26rem; border: 0; background: none; box-shadow: none }
.sign-in-again[open] { display: grid; gap: 1rem }
.sign-in-again > .row { order: -1 }
.sign-in-again::backdrop { background: var(--background) }
fieldset[name=code] { display: contents }

.welcome > * { margin: 0 }
.flow > section { border-top: 1px solid var(--border) }
.stats + .board { margin-top: 2.5rem }
fieldset > .row { --gap: .5rem 1.25rem }
.queue-card { display: flex; flex-wrap: wrap; align-items: center; gap: 1rem; color: inherit; text-decoration: none }
.queue-card:hover { border-color: var(--primary) }

/* Each manager has a color, which marks their name and their places. */
.color-0 { --own: light-dark(#6b6660, #aaa49c) }
.color-1 { --own: light-dark(#0f766e, #4fd1c0) }
.color-2 { --own: light-dark(#b4530a, #f6a95b) }
.color-3 { --own: light-dark(#7c3fb8, #c5a0f2) }
.color-4 { --own: light-dark(#1d66c2, #86b8fa) }
.color-5 { --own: light-dark(#b82a6b, #f591bd) }
.color-6 { --own: light-dark(#55770f, #b1d45e) }
.color-7 { --own: light-dark(#7a5236, #d3ad8f) }
.color-8 { --own: light-dark(#34506b, #9fc3d6) }
.person::before {
  content: ""; display: inline-block; width: .6em; height: .6em; margin-inline-end: .4em;
  border-radius: 50%; background: var(--own);
}
.count {
  min-width: 1.25rem; padding-inline: .3rem; border-radius: 1rem; text-align: center;
  font-size: .75rem; font-weight: 600; line-height: 1.25rem;
  background: var(--primary); color: var(--primary-foreground);
}
.ticket {
  flex: none; display: inline-grid; place-items: center; min-width: 2.25rem; height: 2.25rem;
  border-radius: .5rem; font-weight: 700; font-variant-numeric: tabular-nums;
  color: var(--own); background: color-mix(in srgb, var(--own) 11%, var(--card));
}
.ticket.mine { color: var(--card); background: var(--own) }

/* The queue's main screen */
.board { display: grid; grid-template-columns: minmax(0, 1fr) 21rem; gap: 1.5rem; align-items: start }
.board:not(:has(> aside > *, > section)) { display: block }
.entries {
  margin: 0; padding: 0; list-style: none; overflow: hidden;
  border: 1px solid var(--border); border-radius: var(--radius); background: var(--card);
}
.entries:not(:has(li)) { display: none }
.entry { display: flex; align-items: start; gap: .875rem; margin: 0; padding: .75rem 1rem }
.entry + .entry { border-top: 1px solid var(--border) }
.entry.started { background: color-mix(in srgb, var(--primary) 6%, var(--card)); box-shadow: inset 3px 0 var(--primary) }
.entry.held { background: color-mix(in srgb, var(--warning) 6%, var(--card)); box-shadow: inset 3px 0 var(--warning) }
.hold { display: flex; flex-wrap: wrap; align-items: center; gap: .375rem 1rem; margin-top: .375rem; font-size: .875rem }
.what { flex: 1; min-width: 0; overflow-wrap: anywhere }
:is(.what, .when, .desk, .own-places) p { margin-bottom: 0 }
.what small { color: var(--muted-foreground) }
.entries-heading { display: flex; justify-content: space-between; padding-inline: 1rem }
.entries-heading:has(+ .entries .actions > *) { padding-inline-end: 6.375rem }
.board:has(.entries-heading) > aside { margin-top: 1.375rem }
.own-places .ticket { min-width: 1.75rem; height: 1.75rem }
main > .alert { max-width: none }
.title { font-weight: 600 }
.note { margin-top: .25rem; font-size: .875rem; white-space: pre-line; color: var(--muted-foreground) }
.when { flex: none; text-align: end }
.entries:has(.actions > *) .actions { flex: none; width: 4.5rem; text-align: end }
.entries:not(:has(.actions > *)) .actions { display: none }
.place { display: flex; align-items: center; gap: .625rem }
.pair { display: grid; grid-template-columns: repeat(auto-fit, minmax(9rem, 1fr)); gap: 1rem }
.eyebrow {
  margin-bottom: .25rem; font: 600 .75rem/1.5 var(--font-sans); letter-spacing: .06em;
  text-transform: uppercase; color: var(--muted-foreground);
}
.headline { font: 600 1.25rem/1.3 var(--font-heading) }
.desk { border-top: 3px solid var(--primary) }
.finish { overflow-wrap: anywhere }
.finish button { max-width: 100%; height: auto; padding-block: .3125rem; white-space: normal }
@media (width < 56rem) {
  .board { grid-template-columns: minmax(0, 1fr) }
  .board > aside { display: contents }
  .desk { display: none }
  .desk.own-desk { display: flex; order: -1 }
}
@media (width < 40rem) {
  .entry { display: grid; grid-template-columns: auto minmax(0, 1fr) auto; gap: .25rem .75rem; padding: .75rem }
  .when { grid-area: 2 / 2; display: flex; flex-wrap: wrap; align-items: baseline; column-gap: .5rem }
  .entries:has(.actions > *) .actions { width: auto }
  .entries-heading { display: none }

  /* Two buttons would leave a row's text too little room, so they go below it. */
  .list > li:has(> :nth-child(3)) { flex-wrap: wrap }
  .list > li:has(> :nth-child(3)) > div { flex-basis: 100% }

  nav a:has(.count) { position: relative }
  .count { position: absolute; top: .125rem; inset-inline-start: calc(50% + .5rem) }
}

/* Swaps */
main.medium { max-width: 58rem }
.impacts { display: flex; flex-wrap: wrap; gap: .5rem; margin: 0; padding: 0; list-style: none }
.impacts li {
  flex: 1 1 8rem; display: grid; align-content: start; margin: 0; padding: .5rem .75rem;
  border-radius: var(--radius); background: var(--muted);
}
.impacts .person { font-weight: 600 }

/* The days ahead */
.agenda { display: flex; gap: .5rem; margin-bottom: 1.5rem; padding: 0; list-style: none; overflow-x: auto }
.agenda li { flex: 1 0 6.25rem; max-width: 16rem; margin: 0 }
.agenda small { color: var(--muted-foreground) }
.stints { display: flex; height: 2.5rem; margin-top: .25rem; border-radius: .5rem; overflow: hidden; background: var(--muted) }
.stint {
  container-type: inline-size; display: grid; place-items: center; font-weight: 700;
  color: var(--own); background: color-mix(in srgb, var(--own) 16%, var(--card));
  box-shadow: inset 0 -3px var(--own);
}
.stint + .stint { border-inline-start: 1px solid var(--background) }
.stint.mine { color: var(--card); background: var(--own) }
@container (width < .875rem) { .stint span { display: none } }
.gone { background: repeating-linear-gradient(135deg, var(--border) 0 2px, transparent 2px 6px) }
