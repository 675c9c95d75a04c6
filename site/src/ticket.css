.ticket {
  display: grid;
  grid-template-columns: 4.75rem minmax(0, 1fr) auto;
  align-items: center;
  column-gap: 1.25rem;
  padding-inline-end: 1.25rem;
  border: 1px solid var(--border);
  border-radius: .75rem;
  background: var(--card);
  overflow: hidden;
}

/* The stub's edge is perforated by a column of small holes. */
.stub {
  align-self: stretch;
  display: grid;
  place-content: center;
  text-align: center;
  color: #fff;
  background: radial-gradient(circle at 100% 50%, var(--card) 3px, transparent 3.5px) 0 0 / 100% 12px, var(--curtain);
}

.stub span { font-size: .72rem; font-weight: 600; letter-spacing: .14em; text-transform: uppercase; color: var(--marquee) }
.stub b { font: 600 1.9rem/1.05 var(--font-heading) }
.about { padding-block: .9rem }
.about h3 { font-size: 1.35rem }
.about h3 a { color: inherit; text-decoration: none }
.about h3 a:hover { text-decoration: underline }
.about p { margin: 0; color: var(--muted-foreground) }
.mine { display: grid; gap: .3rem; width: 23rem; padding-block: .75rem; text-align: end }
.outcome { display: grid; margin: 0; justify-items: end; text-align: end }

@media (width < 62rem) {
  .ticket { grid-template-columns: 3.75rem minmax(0, 1fr); column-gap: .9rem; padding-inline-end: 0 }
  .mine, .outcome { grid-column: 1 / -1; width: auto; padding: .7rem; border-top: 1px dashed var(--border); justify-items: stretch; text-align: start }
}
