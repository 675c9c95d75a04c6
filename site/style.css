@import "stet/look";

/* The build works out the page's colors from this one, which is the red of a house curtain. */
@palette { color: #9b1c3a; gray: warm }

:root {
  --font-heading: "Iowan Old Style", "Palatino Linotype", Palatino, Georgia, "Liberation Serif", serif;
  --font-size: 15px;
  --curtain: #5e1024;
  --marquee: #f3c969;
}

.tickets { display: grid; gap: .75rem; margin: 0; padding: 0; list-style: none }
.me > a { display: flex; align-items: center; gap: .5rem; min-width: 0; color: inherit; text-decoration: none }
.person { display: inline-flex; align-items: center; gap: .55rem; min-width: 0 }
.person .name { font-weight: 500; overflow-wrap: anywhere }
.capitalized { text-transform: capitalize }
.field-pair { display: grid; grid-template-columns: 3fr 2fr; gap: 1rem }

/* Rooms, as they're shown and as they're entered */
.rooms { display: grid; grid-template-columns: repeat(auto-fill, minmax(15rem, 1fr)); gap: .75rem; margin: 0; padding: 0; list-style: none }
.room { display: grid; gap: .4rem; align-content: start; padding: .7rem; border: 1px solid var(--border); border-radius: .75rem; background: var(--card) }
.room.lucky { border-color: var(--marquee); background: var(--warning-soft); box-shadow: 0 0 0 1px var(--marquee) }
.door { display: flex; align-items: center; justify-content: space-between; gap: .5rem; min-height: 1.75rem }
.badge.gold { background: var(--marquee); color: #442b00 }

/* Signing in */
.sign-in { width: 100%; max-width: 24rem; margin-inline: auto }
.signed-out { visibility: hidden }
.sign-in-again { width: 26rem; border: 0; background: none; box-shadow: none }
.sign-in-again[open] { display: grid; gap: 1rem }
.sign-in-again > .row { order: -1 }
.sign-in-again::backdrop { background: var(--background) }
fieldset[name=code] { display: contents }
