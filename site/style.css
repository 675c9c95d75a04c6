@import "stet/look";

/* The build works out the page's colors from this one, which is the red of a house curtain. */
@palette { color: #9b1c3a; gray: warm }

:root {
  --font-heading: "Iowan Old Style", "Palatino Linotype", Palatino, Georgia, "Liberation Serif", serif;
  --font-size: 15px;
  --curtain: #5e1024;
  --marquee: #f3c969;
}

/* The bar is the house curtain in both light and dark, so it sets the colors of what's on it. */
.shell > header {
  --foreground: #fff;
  --muted-foreground: #efcdd5;
  --primary: var(--marquee);
  --primary-foreground: var(--curtain);
  --primary-text: var(--marquee);
  --accent: #ffffff24;
  --secondary: #ffffff17;
  --muted: #ffffff17;
  --sidebar: var(--curtain);
  --ring: var(--marquee);
  color: #fff;
  background: repeating-linear-gradient(90deg, transparent 0, #0000001f 1.3rem, transparent 2.6rem) var(--curtain);
}

.shell > header > nav { background-color: transparent }
@media (width < 48rem) { .shell > header > nav { background-color: var(--curtain) } }

.brand { font-size: 1.15rem }
h2, h3 { font-family: var(--font-heading) }
main h2 { font-size: 1.35rem }
main.flow > section, .columns > section { border-top: 0; padding-top: 0 }
.stats { gap: .75rem }
.stats > div { padding: .9rem 1.1rem; border: 1px solid var(--border); border-radius: .75rem; background: var(--card) }
.alert, .callout { max-width: none }

@media (width < 48rem) {
  .stats > div { padding: .7rem .8rem }
  .stats > div:first-child:nth-last-child(odd) { grid-column: 1 / -1 }
  .stats dt + dd { font-size: 1.45rem }
}

.tickets { display: grid; gap: .75rem; margin: 0; padding: 0; list-style: none }
.me > a { display: flex; align-items: center; gap: .5rem; min-width: 0; color: inherit; text-decoration: none }
.person { display: inline-flex; align-items: center; gap: .55rem; min-width: 0 }
.person .name { font-weight: 500; white-space: normal; overflow-wrap: anywhere; line-height: 1.2 }
.wraps { white-space: normal; overflow-wrap: anywhere }
.capitalized { text-transform: capitalize }
.field-pair { display: grid; grid-template-columns: 3fr 2fr; gap: 1rem }
.field-pair.even { grid-template-columns: repeat(auto-fit, minmax(9.5rem, 1fr)) }

/* Rooms, as they're shown and as they're entered */
.rooms { display: grid; grid-template-columns: repeat(auto-fill, minmax(15rem, 1fr)); gap: .75rem; margin: 0; padding: 0; list-style: none }
.room { display: grid; gap: .4rem; align-content: start; padding: .7rem; border: 1px solid var(--border); border-radius: .75rem; background: var(--card) }
.room.lucky { border-color: var(--marquee); background: var(--warning-soft); box-shadow: 0 0 0 1px var(--marquee) }
.door { display: flex; align-items: center; justify-content: space-between; gap: .5rem; min-height: 1.75rem }
.badge.gold { background: var(--marquee); color: #442b00 }

.callout { display: flex; align-items: center; gap: .6rem; padding: .65rem .9rem; border-radius: .6rem; background: var(--warning-soft) }
.callout > svg { flex: none; color: var(--warning) }

/* A sign whose dotted outline is its ring of bulbs */
.marquee { display: grid; justify-items: center; gap: .35rem; padding: 2.25rem 2rem; border-radius: 1rem; outline: 5px dotted var(--marquee); outline-offset: -16px; background: radial-gradient(ellipse at 50% 0, #8d1c3a, var(--curtain) 75%); color: #fff; text-align: center }
.marquee > * { margin: 0 }
.marquee > :is(h1, h2) { font-size: clamp(1.8rem, 5vw, 2.75rem); color: inherit }
.marquee > p { display: flex; align-items: center; gap: .6rem; color: var(--marquee); font-size: .8rem; font-weight: 600; letter-spacing: .16em; text-transform: uppercase }
.marquee > small { color: #f5dfe4; font-size: .9rem }

/* Signing in */
.welcome { display: grid; gap: 1.5rem; max-width: 36rem; margin: 6vh auto; padding: 1rem }
.sign-in { width: 100%; max-width: 24rem; margin-inline: auto }
.signed-out { visibility: hidden }
.sign-in-again { width: 26rem; border: 0; background: none; box-shadow: none }
.sign-in-again[open] { display: grid; gap: 1rem }
.sign-in-again > .row { order: -1 }
.sign-in-again::backdrop { background: var(--background) }
