/* A change, and the parts of an entry */
.changes { max-width: 52rem }
.changes:has(> .empty) { max-width: none }
.change { display: grid; gap: .9rem; overflow-wrap: anywhere }
.change > *, .change > header > div > * { max-width: none; margin: 0 }
.change > header { display: flex; align-items: start; justify-content: space-between; gap: 1rem }
.change > header > .badge { flex: none }
.change h3 { font-size: 1.2rem }
.change h3 a { color: inherit; text-decoration: none }
.change h3 a:hover { text-decoration: underline }
.change > footer { display: flex; flex-wrap: wrap; align-items: center; justify-content: end; gap: .5rem }
.change blockquote { padding-inline-start: .75rem; border-inline-start: 3px solid var(--border); white-space: pre-line }
.byline { flex: 1 1 14rem }

.parts { display: grid; grid-template-columns: 7.5rem minmax(0, 1fr); align-items: baseline; gap: .4rem 1rem; margin: 0; overflow-wrap: anywhere }
.parts:empty { display: none }
.parts dt { margin: 0; color: var(--muted-foreground); font-weight: 400 }
.parts dd { margin: 0; color: var(--foreground) }
.parts del { color: var(--muted-foreground); background: none }
.parts del .blank { display: inline-block }
.parts ins { padding: .1rem .35rem; border-radius: .3rem; background: color-mix(in srgb, var(--gold) 30%, transparent); color: inherit; font-weight: 600; text-decoration: none }

.look-alikes ul { margin: .35rem 0; padding-inline-start: 1.1rem }

/* A record or a form, with something beside it */
.beside { display: grid; grid-template-columns: minmax(0, 5fr) minmax(0, 7fr); align-items: start; gap: 2rem }
.beside.form-first { grid-template-columns: minmax(0, 7fr) minmax(0, 5fr) }
.beside > form { max-width: none }
.beside > aside { position: sticky; top: 5rem }
.record { row-gap: .75rem }
.pair { display: grid; grid-template-columns: repeat(auto-fit, minmax(12rem, 1fr)); align-items: start; gap: 1rem }
.pair select { width: 100% }
.labeled > input { width: 100% }
.labeled { display: grid; gap: .35rem }

@media (min-width: 64rem) {
  .parts.whole { grid-template-columns: repeat(2, 6.5rem minmax(0, 1fr)) }
}

@media (max-width: 52rem) {
  .beside, .beside.form-first { grid-template-columns: minmax(0, 1fr) }
}

/* A file's preview */
.preview > :is(h3, hgroup) { margin-top: 1rem }
.preview > form { max-width: 40rem }
.preview > [role=alert]:empty { display: none }
.preview > form > footer { align-items: center }
.preview td:has(.parts) { padding-block: .5rem }
.preview .row-number { width: 5rem }
.clash + .clash { margin-top: .75rem }

@media (max-width: 52rem) {
  .preview .parts { grid-template-columns: minmax(0, 1fr); row-gap: .15rem }
}
