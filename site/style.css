@import "stet/look";
@import "./lookup.css";
@import "./changes.css";

/* The blue and the gold are the flag's, on warm paper. */
@palette { color: #1b4a9c; gray: warm }

:root {
  --gold: #f5c33b;
  --navy: #12305f;
  --font-heading: "Iowan Old Style", "Palatino Linotype", Palatino, Charter, Georgia, serif;
}

.brand { font-family: var(--font-heading); white-space: nowrap }
.who { display: flex; align-items: center; gap: .5rem; color: inherit; text-decoration: none; line-height: 1.15 }
.who small { display: block; color: var(--muted-foreground); text-transform: capitalize }
.eyebrow { display: flex; align-items: center; gap: .4rem; color: var(--primary-text); font-size: .78rem; font-weight: 700; letter-spacing: .06em; text-transform: uppercase }
.blank { color: var(--muted-foreground) }
.gap { margin-inline-end: .25rem }
nav .badge { background: var(--gold); color: var(--navy); font-weight: 700 }
main > hgroup { margin-bottom: 1.5rem }
.short-form { max-width: 28rem }

/* Signing in */
.doorway { display: grid; grid-template-columns: 1fr 1fr; min-height: 100dvh }
.doorway > aside { display: grid; align-content: center; gap: 1rem; padding: 4rem; background: var(--navy); color: white; font-size: 1.15rem }
.doorway > aside > svg { width: 3.5rem; height: 3.5rem; color: var(--gold) }
.doorway > aside > p { max-width: 28rem; margin: 0 }
.doorway-title { font: 600 2.75rem/1.1 var(--font-heading) }
.doorway > main { align-content: center; justify-content: center; width: 100%; max-width: 28rem; margin-inline: auto; padding: 2rem }
.sign-in { width: 100%; max-width: 24rem; margin-inline: auto }
.signed-out { visibility: hidden }
.sign-in-again { width: 26rem; border: 0; background: none; box-shadow: none }
.sign-in-again[open] { display: grid; gap: 1rem }
.sign-in-again > .row { order: -1 }
.sign-in-again::backdrop { background: var(--background) }
fieldset[name=code] { display: contents }

@media (max-width: 48rem) {
  .doorway { grid-template: auto 1fr / 1fr }
  .doorway > aside { padding: 2rem; font-size: 1rem }
  .doorway-title { font-size: 2rem }
}
