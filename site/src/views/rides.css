.rides { display: grid; grid-template-columns: repeat(auto-fit, minmax(min(16rem, 100%), 1fr)); grid-auto-rows: max-content; gap: 0.4rem; max-height: 15.5rem; overflow-y: auto }

button { display: grid; place-content: start; padding: 0.45rem 0.85rem; border: 1px solid var(--edge); border-radius: var(--radius); background: var(--earth-raised); outline-offset: -3px; text-align: start; white-space: normal }
button:hover, button[aria-current=true] { border-color: var(--amber) }
button[aria-current=true] span { color: var(--amber); font-weight: 700 }
small { color: var(--faded); font-size: 0.85rem; line-height: 1.25 }
