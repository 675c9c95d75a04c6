.save-bar { position: sticky; bottom: 0; display: grid; gap: .4rem; padding-block: .6rem; border-top: 1px solid var(--border); background: var(--background) }
.save-bar :global(.alert) { margin: 0; padding-block: .45rem }

/* With the buttons and a phone's navigation, they take no more than half of the window. */
.warnings { display: grid; gap: .4rem; max-height: max(2.5rem, 50dvh - 7.5rem); overflow-y: auto; overflow-wrap: anywhere }
.warnings:empty { display: none }

/* On a phone it sits above the navigation. */
@media (width < 48rem) { .save-bar { bottom: 3.4rem } }
