button.link { color: var(--cream); text-align: start; text-decoration-color: var(--edge); white-space: normal }
button.link[aria-current=true] { color: var(--ghost); font-style: italic }
