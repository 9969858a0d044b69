.banner {
  position: absolute;
  inset: 0 0 auto;
  display: grid;
  grid-template-columns: 1fr auto 1fr;
  gap: 0.5rem;
  align-items: center;
  padding: 0.6rem 1rem 1.4rem;
  background: linear-gradient(rgb(20 14 18 / 0.55), transparent);
}

h1 { font-size: 1.1rem; font-weight: 400; letter-spacing: 0.02em }

ol, nav { display: flex; gap: 0.2rem; margin: 0; padding: 0; list-style: none }
ol, button.plain { border-radius: 2rem; background: rgb(20 14 18 / 0.6) }
li { display: grid; place-items: center; width: 1.9rem; height: 1.9rem; margin: 0; border-radius: 50% }
li.past { opacity: 0.4 }
li[aria-current=true] { background: var(--amber); color: var(--earth) }

nav { justify-content: end }
button.plain { display: flex; gap: 0.4rem; align-items: center; width: auto; height: 1.9rem; padding: 0 0.7rem; font-size: 0.92rem }
button.plain:hover { background: var(--earth) }

.reading { width: min(38rem, 100vw - 1rem); max-width: none; padding: 0.8rem; background: var(--earth-raised) }
.reading.pair { width: min(66rem, 100vw - 1rem) }
.close { position: sticky; top: 0; display: block; margin: 0 0 0.6rem auto }

@media (width < 44rem) {
  .banner { grid-template-columns: auto 1fr; padding-inline: 0.5rem }
  h1 { position: absolute; opacity: 0; pointer-events: none }
  ol { gap: 0 }
}
