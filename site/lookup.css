/* The search box */
.search { display: grid; grid-template-columns: minmax(0, 1fr); gap: 1.5rem }
.search.at-rest { width: 100%; max-width: 44rem; margin: min(10vh, 6rem) auto 2rem; text-align: center }
.search h1 { font-size: clamp(1.75rem, 5vw, 2.75rem) }
.search-box { display: flex; align-items: center; gap: .5rem; max-width: none; padding: .4rem .4rem .4rem 1rem; border: 1px solid var(--input); border-radius: .9rem; background: var(--card); box-shadow: 0 2px 12px #12305f12; text-align: start }
.search-box:has(input:focus) { outline: 2px solid var(--ring); outline-offset: -1px }
.search-box > svg { flex: none; width: 1.3rem; height: 1.3rem; color: var(--muted-foreground) }
.search-box input { flex: 1; min-width: 0; border: 0; outline: 0; background: none; box-shadow: none; font-size: 1.2rem }
.search-box > button { min-height: 2.75rem; padding-inline: 1.5rem; font-size: 1rem }

.how { display: grid; grid-template-columns: repeat(auto-fit, minmax(14rem, 1fr)); gap: 2rem; max-width: 56rem; margin-inline: auto; padding: 0; list-style: none }
.how li { display: grid; align-content: start; justify-items: center; gap: .4rem; margin: 0; text-align: center }
.how svg { width: 3rem; height: 3rem; padding: .7rem; border-radius: 50%; background: var(--gold); color: var(--navy) }
.how li > * { margin: 0 }
.how h2 { font-size: 1.15rem }
.how p { color: var(--muted-foreground) }

.on-record { max-width: none; text-align: center }
.first-steps { width: 100%; max-width: 44rem; margin-inline: auto }

/* The answers so far */
.trail { display: flex; flex: 1 1 20rem; flex-wrap: wrap; gap: .5rem; margin: 0; padding: 0; list-style: none }
.trail li { display: flex; align-items: center; gap: .5rem; min-height: 2.25rem; margin: 0; padding-inline: .85rem .4rem; border-radius: 2rem; background: var(--muted); overflow-wrap: anywhere }
.trail .unknown { color: var(--muted-foreground); font-style: italic }
.trail b, .choices b { flex: none; min-width: 1.6rem; padding: .1rem .45rem; border-radius: 1rem; font-size: .8rem; font-style: normal; text-align: center }
.trail b { background: var(--primary); color: var(--primary-foreground) }
.trail button { border-radius: 50% }
.passed-over { font-size: .875rem; overflow-wrap: anywhere }

/* The question, beside the places that remain */
.lookup { display: grid; grid-template-columns: minmax(0, 7fr) minmax(0, 5fr); align-items: start; gap: 2rem }
.lookup[aria-busy=true] { opacity: .6; pointer-events: none; transition: opacity .2s .2s }
.lookup > :is(.answer, .dead-end) { grid-column: 1 / -1 }
.question { border-top: 4px solid var(--gold) }
.question h2 { font-size: 1.75rem }
.question > footer { margin: 0 }
.question input { width: 100% }
.mentioned { padding: .6rem .85rem; border-radius: var(--radius); background: color-mix(in srgb, var(--gold) 22%, transparent) }
.choices { display: grid; grid-template-columns: repeat(auto-fill, minmax(11rem, 1fr)); gap: .5rem }
.choices:empty { display: none }
.choices button { justify-content: space-between; height: auto; min-height: 2.6rem; text-align: start; white-space: normal }
.choices button:hover { border-color: var(--primary) }
.choices b { background: var(--muted); color: var(--muted-foreground) }
.other-answer, .dead-end > .button { align-self: start; justify-self: start }

.ranking { display: grid; gap: .15rem }
.ranking h3, .remaining h2 { margin-bottom: .4rem; font: 600 .95rem var(--font-sans) }
.ranking button { display: grid; width: 100%; margin: 0; grid-template-columns: 8rem 1fr 2.5rem; align-items: center; gap: .75rem; padding: .4rem .6rem; border-radius: var(--radius); text-align: start }
.ranking button:is(:hover, [aria-pressed=true]) { background: var(--muted) }
.ranking b { text-align: end }
.bar { height: .55rem; border-radius: 1rem; background: var(--border) }
.bar > span { display: block; height: 100%; border-radius: inherit; background: color-mix(in srgb, var(--muted-foreground) 50%, transparent) }
[aria-pressed=true] > .bar > span { background: var(--primary-text) }

.places { margin: 0; padding: 0; list-style: none }
.place { position: relative; display: grid; gap: .1rem; margin: 0; padding: .6rem .5rem; border-top: 1px solid var(--border); overflow-wrap: anywhere }
.place:hover { background: var(--muted) }
.place a { margin-inline-end: .6rem; color: inherit; font-weight: 600; text-decoration: none }
.place a::after { content: ""; position: absolute; inset: 0 }

/* The answer */
.answer-halves { display: grid; grid-template-columns: 1fr 1fr; overflow: hidden; border: 1px solid var(--border); border-radius: 1rem; background: var(--card) }
.answer-halves > section { display: grid; align-content: start; justify-items: start; gap: .6rem; padding: 2rem; overflow-wrap: anywhere }
.answer-halves > section > * { margin: 0 }
.answer > .alert { max-width: none }
.answer-halves h2 { font-size: 2.1rem }
.answer-halves > section > :is(a, button) { margin-top: .75rem }
.lead { font-size: 1.15rem }
.payout { background: var(--navy); color: white }
.payout h2 { color: inherit }
.payout .eyebrow { color: var(--gold) }
.payout button { border: 0; background: var(--gold); color: var(--navy) }
.payout.missing { background: var(--muted); color: inherit }
.payout.missing .eyebrow { color: var(--destructive) }

@media (max-width: 52rem) {
  .lookup, .answer-halves { grid-template-columns: minmax(0, 1fr) }
  .answer-halves > section { padding: 1.25rem }
  .choices { grid-template-columns: repeat(auto-fill, minmax(8.5rem, 1fr)) }
  .search-box input { font-size: 1rem }
  .search-box > button { padding-inline: 1rem }
}
