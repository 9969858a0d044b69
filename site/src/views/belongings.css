.circumstances { display: grid; gap: 0.5rem; margin: 0; font-size: 0.88rem }
.supplies { display: flex; flex-wrap: wrap; gap: 0.3rem 1.1rem }
.fact { display: grid; grid-template-columns: 4.2rem minmax(0, 1fr); align-items: baseline }
dt { color: var(--faded); font-size: inherit; font-weight: 400 }
dd { margin: 0 }

ul { display: flex; flex-wrap: wrap; gap: 0.25rem; margin: 0; padding: 0; list-style: none }
li { margin: 0 }
.news li { font-style: italic }
.nothing { color: #968672; font-style: italic }

.meter { display: flex; gap: 3px }
.meter i { width: 0.6rem; height: 0.6rem; border: 1px solid var(--side); border-radius: 50%; opacity: 0.45 }
.meter .filled { background: var(--side); opacity: 1 }

.tag { padding: 0.05rem 0.5rem; border: 1px solid var(--edge); border-radius: 0.8rem }

.compared li { --tone: var(--side); color: var(--tone) }
.compared .shared { --tone: #a3937e }
.compared .tag { border-color: color-mix(in srgb, var(--tone) 55%, transparent); color: var(--tone) }
button.tag { display: block; font-size: inherit; cursor: pointer }
button.tag:hover { background: var(--edge) }
.compared button.tag[aria-pressed=true] { background: var(--side); color: var(--earth) }

.changes { font-size: 0.9em }
.changes .tag { border-color: #5c7048; color: #cfe3ab }
.changes .loss { border-color: #7d4638; color: #f3ab97 }

@media (width < 52rem) {
  .compared .fact { grid-template-columns: minmax(0, 1fr) }
  button.tag { padding-block: 0.3rem }
}
