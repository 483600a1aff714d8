@import "stet/look";

@palette { color: #3b4a9e; gray: warm }

.sign-in { width: 100%; max-width: 24rem; margin-inline: auto }
.signed-out { visibility: hidden }
.sign-in-again { width: 26rem; border: 0; background: none; box-shadow: none }
.sign-in-again[open] { display: grid; gap: 1rem }
.sign-in-again > .row { order: -1 }
.sign-in-again::backdrop { background: var(--background) }
fieldset[name=code] { display: contents }

.queue-card { display: flex; align-items: center; gap: 1rem; color: inherit; text-decoration: none }
.queue-card:hover { border-color: var(--primary) }
