@import "stet/look";

/* Acacia green on sand. The build works out the other colors, for light and dark, from this one. */
@palette { color: #3d6b2f; gray: warm }

:root {
  --font-size: 15px;
  --font-heading: "Iowan Old Style", Charter, Georgia, "Noto Serif", serif;
  --sand: light-dark(#f6efe0, #26221a);
}

h1, h2, h3, p, li { overflow-wrap: anywhere }
.tight { --gap: .5rem }

/* The frame */
.shell > header { background: var(--sand) }
.brand { font-family: var(--font-heading) }
.account { flex-wrap: nowrap; justify-content: space-between }
.account a { display: flex; align-items: center; gap: .6rem; min-width: 0; color: inherit; text-decoration: none }
.account small { display: block; color: var(--muted-foreground) }

/* Questions */
textarea { min-height: 6rem }
.field-pair { display: grid; grid-template-columns: repeat(auto-fit, minmax(11rem, 1fr)); gap: 1rem }
.question q { display: block; quotes: none; white-space: pre-line }
.question small { display: block; color: var(--muted-foreground) }

/* Signing in */
.sign-in { width: 100%; max-width: 24rem; margin-inline: auto }
.signed-out { visibility: hidden }
.sign-in-again { width: 26rem; border: 0; background: none; box-shadow: none }
.sign-in-again[open] { display: grid; gap: 1rem }
.sign-in-again > .row { order: -1 }
.sign-in-again::backdrop { background: var(--background) }
fieldset[name=code] { display: contents }
