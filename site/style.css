@import "stet/look";

/* The blue of Cairo's tentmakers, on warm paper. */
@palette { color: #1d4e89; gray: warm }

:root { --font-heading: "Iowan Old Style", Palatino, Georgia, "DejaVu Serif", serif }

.me { display: flex; align-items: center; gap: .5rem; color: inherit; text-decoration: none }

.welcome { display: grid; gap: 2rem; place-content: center; min-height: 100dvh; padding: 1rem }
.welcome hgroup { text-align: center }
.welcome h1 { font-size: 2.25rem; color: var(--primary-text) }

.sign-in { width: 100%; max-width: 24rem; margin-inline: auto }
.signed-out { visibility: hidden }
.sign-in-again { width: 26rem; border: 0; background: none; box-shadow: none }
.sign-in-again[open] { display: grid; gap: 1rem }
.sign-in-again > .row { order: -1 }
.sign-in-again::backdrop { background: var(--background) }
fieldset[name=code] { display: contents }
