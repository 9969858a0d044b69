.journals { display: grid; grid-auto-columns: minmax(0, 1fr); grid-auto-flow: column; column-gap: 1.2rem }

/* The title and the seven days line up across the two pages. */
.journal {
  --ink: #8a4a10;
  --rose: #a82050;

  display: grid;
  grid-row: span 8;
  grid-template-rows: subgrid;
  padding: 1.4rem 1.6rem;
  border-top: 4px solid var(--side);
  border-radius: 3px;
  background: var(--paper);
  color: #2f231b;
}

.journal.far-side { --ink: #1f5f7d }

h3 { margin-bottom: 0.3rem; color: var(--ink); font-size: 1.3rem; font-style: italic; font-weight: 400 }
h4 { margin: 1rem 0 0.3rem; border-bottom: 1px solid #cdbb9a; color: var(--ink); font-size: 0.74rem; letter-spacing: 0.14em; text-transform: uppercase }
p { margin-block: 0.35rem; font-size: 0.98rem; line-height: 1.38 }
.shared { color: #75654f }
.parting { margin-inline: -0.7rem; padding: 0.35rem 0.7rem; background: color-mix(in srgb, var(--side) 45%, transparent) }
.parting::before { content: "Here we parted"; display: block; color: var(--ink); font-size: 0.8rem; font-style: italic }

@media (width < 44rem) {
  .journals, .journal { display: block }
  .journal { margin-bottom: 1rem; padding-inline: 1rem }
}
