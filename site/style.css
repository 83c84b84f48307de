@import "stet/look";

/* The build works out the page's colors from this one. `stet doc PAGE-PARTS.look` has the other settings, and the classes. */
@palette { color: #1d5b8f }

.sign-in { width: 100%; max-width: 24rem; margin-inline: auto }
.signed-out { visibility: hidden }
.sign-in-again { width: 26rem; border: 0; background: none; box-shadow: none }
.sign-in-again[open] { display: grid; gap: 1rem }
.sign-in-again > .row { order: -1 }
.sign-in-again::backdrop { background: var(--background) }
fieldset[name=code] { display: contents }

:root {
  /* There's no green here, since it would read as "safe". */
  --ice-solid: light-dark(#dceaf2, #d3e3ec);
  --ice-moving: light-dark(#67b3dd, #5aa7d3);
  --ice-gone: light-dark(#1c4c7c, #24578c);
  --ice-edge: light-dark(#7f9db1, #7896ab);
  --rising: light-dark(#d92d20, #f0473a);
  --falling: light-dark(#6d35c9, #8b5cf6);
  --jam: light-dark(#b42318, #ff8a7e);
  --unconfirmed: light-dark(#935700, #f2b84b);
}

.place a { font-weight: 600 }
.summary { padding-bottom: .5rem }
.summary dd:first-of-type { font-size: clamp(1.15rem, 4vw, 1.4rem); line-height: 1.3 }
.two-lines small { display: block }

.reading { display: inline-flex; align-items: center; gap: .45em; vertical-align: middle; white-space: nowrap }
.readings { display: inline-flex; flex-wrap: wrap; align-items: center }
.readings .reading { min-width: 6em }
.reading svg { width: 1.1em; height: 1.1em }
.swatch { display: inline-block; flex: none; width: 1.4em; height: .8em; border: 1px solid var(--ice-edge); border-radius: 2px }
.swatch.unknown { height: 0; border: 0; border-top: 2px dotted var(--muted-foreground) }
.ice-solid { background: var(--ice-solid); fill: var(--ice-solid) }
.ice-moving { background: var(--ice-moving); fill: var(--ice-moving) }
.ice-gone { background: var(--ice-gone); fill: var(--ice-gone) }
.water { stroke: white; stroke-width: 1.25; stroke-linejoin: round }
.water.rising { fill: var(--rising) }
.water.steady { fill: #475569 }
.water.falling { fill: var(--falling) }

tr:has(.withdrawn) :is(.reading, .seen) { text-decoration: line-through; opacity: .6 }
q { overflow-wrap: anywhere }
.narrow-screen { width: 100%; max-width: 34rem; margin-inline: auto }
.practice { padding: .5rem .9rem; border-radius: var(--radius); background: light-dark(#fdf0c4, #43360f) }
.own-name { max-width: 22vw; overflow: hidden; text-overflow: ellipsis; white-space: nowrap }
.fine-print { display: block; margin-top: 2rem; font-size: .8rem; text-align: center }
.calls li, .followers li { flex-wrap: wrap }
.calls li > div, .followers li > div { flex: 1 1 16rem }
.row-buttons { display: flex; justify-content: end }
.row-buttons button { margin: 0 }
.follow { display: grid; justify-items: start; gap: .35rem; max-width: 19rem }
.sign-in-to-follow { width: 24rem; padding: 0; border: 0 }
.followers li { align-items: baseline }
.followers p { margin-block: .25rem; overflow-wrap: anywhere }
