.trail { display: grid; grid-template-columns: minmax(0, 1fr) 23rem; gap: 2.5rem; align-items: start }

.story { display: grid; gap: 0.55rem; justify-items: start; animation: appear 0.5s }
h2 { font-size: 1.7rem; font-weight: 400; line-height: 1.15; outline: none }
.text { font-size: 1.08rem; line-height: 1.45 }
.traveling { color: var(--faded); font-size: 1.3rem; font-style: italic }

.options { display: grid; gap: 0.35rem; width: 100%; margin-top: 0.25rem }

.option {
  display: flex;
  gap: 0.75rem;
  align-items: baseline;
  padding: 0.45rem 0.85rem;
  border: 1px solid var(--edge);
  border-radius: var(--radius);
  background: var(--earth-raised);
  font-size: 1.02rem;
  text-align: start;
  transition: border-color 0.15s;
}

.option kbd { padding: 0; border: 0; background: none; box-shadow: none; color: var(--faded); font: inherit; font-size: 0.8rem }
.option:enabled:hover { border-color: var(--amber) }
.option small { margin-left: auto; color: var(--amber); font-style: italic; text-align: end }
.option:disabled { border-style: dashed; background: none; color: #968672; opacity: 1 }
.option:disabled small { color: inherit }
.before { display: block; color: var(--rose) }

.entry { font-size: 1.4rem; font-style: italic; line-height: 1.35 }
.declined { margin-block: 0.3rem; color: var(--ghost) }
.echo-line { margin-bottom: 0.3rem; color: var(--rose) }

@media (width < 52rem) {
  .trail { grid-template-columns: 1fr; gap: 1.5rem }
  .entry { font-size: 1.2rem }
}
