@import "stet/look";

/* The blue of a lens's coating, on the cool grays of a clean room. */
@palette { color: #2450b8; gray: cool }

/* The frame */
.lobby { padding-top: 10vh }
.lobby .brand { display: flex; justify-content: center; align-items: center; gap: .5rem; font-size: 1.4rem; font-weight: 650 }
.lobby .brand svg { width: 2rem; height: 2rem; color: var(--primary-text) }
.me { display: flex; align-items: center; gap: .5rem; color: inherit; text-decoration: none }

/* Forms */
.small-form { max-width: 28rem }
.inline-form { display: flex; flex-flow: row wrap; align-items: start; gap: 1rem }
.inline-form > div { flex: 1 1 9rem }
.inline-form > button { margin-top: 1.6rem }

/* Signing in */
.sign-in { width: 100%; max-width: 24rem; margin-inline: auto }
.signed-out { visibility: hidden }
.sign-in-again { width: 26rem; border: 0; background: none; box-shadow: none }
.sign-in-again[open] { display: grid; gap: 1rem }
.sign-in-again > .row { order: -1 }
.sign-in-again::backdrop { background: var(--background) }
fieldset[name=code] { display: contents }

/* The stock */
.history .number { min-width: 5rem; text-align: end }
