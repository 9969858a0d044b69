.lead { margin-bottom: 0.6rem; color: var(--faded) }

ol { margin: 0; padding: 0; list-style: none }
li { display: grid; grid-template-columns: minmax(0, 2fr) minmax(0, 3fr); gap: 0.5rem 1.2rem; align-items: center; margin: 0; padding-block: 0.7rem; border-top: 1px solid var(--edge) }
li.deal { display: block; padding-left: 1rem; border-left: 2px solid var(--amber) }

h3 { font-size: 1.15rem; font-weight: 400 }
.taken { color: var(--amber); font-style: italic }
li:not(.deal) .taken::before { content: "You chose: "; color: var(--faded); font-style: normal }

.ways { display: flex; flex-wrap: wrap; gap: 0.4rem }
.ways button { height: auto; min-height: 2.5rem; padding-block: 0.35rem; text-align: start; white-space: normal }

@media (width < 44rem) {
  li { grid-template-columns: minmax(0, 1fr) }
}
