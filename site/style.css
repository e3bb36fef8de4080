@import "stet/look";

/* Vietnamese pupils write in violet ink. The build works out the other colors from this one. */
@palette { color: #4c3fa8; gray: warm }

:root { --font-heading: "Noto Serif", "Times New Roman", serif }

.shell > main { max-width: 72rem }
.account { --gap: .5rem; color: inherit; text-decoration: none }
.slim { max-width: 28rem }
.second-line { display: block; color: var(--muted-foreground); font-size: .8rem; font-weight: 400 }

/* Signing in */
.sign-in { width: 100%; max-width: 24rem; margin-inline: auto }
.signed-out { visibility: hidden }
.sign-in-again { width: 26rem; border: 0; background: none; box-shadow: none }
.sign-in-again[open] { display: grid; gap: 1rem }
.sign-in-again > .row { order: -1 }
.sign-in-again::backdrop { background: var(--background) }
fieldset[name=code] { display: contents }
