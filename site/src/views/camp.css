.camp { display: grid; grid-template-columns: minmax(0, 1fr) 14.5rem minmax(0, 1fr); gap: 0.7rem 1.2rem; animation: appear 0.5s }

header { display: grid; grid-column: 1 / -1; gap: 0.15rem; text-align: center }
h2 { font-size: 1.55rem; font-weight: 400; line-height: 1.2; outline: none }
h2 em { color: var(--ghost) }
.why { color: var(--faded); font-size: 0.92rem; text-wrap: balance }
.apart { color: var(--cream); text-decoration: underline dotted; white-space: nowrap; cursor: help }

.side { display: grid; gap: 0.4rem; align-content: start }
.title { display: flex; flex-wrap: wrap; gap: 0 0.5rem; align-items: center; justify-content: space-between; min-height: 1.3rem }
.title .link { color: var(--side); font-size: 0.88rem }
.today { font-size: 0.95rem; line-height: 1.25 }
.dusk { display: flex; flex-wrap: wrap; gap: 0.2rem 0.6rem; align-items: baseline; padding-bottom: 0.45rem; border-bottom: 1px solid var(--edge); font-size: 0.88rem }
.dusk p { font-style: italic }

.deals { display: grid; gap: 0.25rem; align-content: start; font-size: 0.92rem; line-height: 1.2; text-align: center }
.offer { display: grid; align-items: end; min-height: 2.4em }
.deals button { margin-top: 0.25rem }
.deals small { color: var(--faded); font-size: 0.8rem }
.tomorrow { margin-top: 0.4rem; color: var(--amber) }

@media (width < 52rem) {
  .camp { grid-template-columns: repeat(2, minmax(0, 1fr)); column-gap: 0.5rem }
  .side { padding-inline: 0.6rem }
  .deals { grid-area: 3 / 1 / auto / -1 }
}
