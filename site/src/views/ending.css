.ending { display: grid; grid-template-columns: minmax(0, 1fr); gap: 1.2rem; animation: appear 0.8s }

header { display: grid; gap: 0.2rem; text-align: center }
h2 { font-size: 1.8rem; font-weight: 400; line-height: 1.2; outline: none }
.tally { color: var(--faded); text-wrap: balance }

.fates { display: grid; grid-template-columns: repeat(auto-fit, minmax(min(20rem, 100%), 1fr)); gap: 1.2rem }
.fate { display: grid; gap: 0.6rem; align-content: start; padding: 1rem 1.6rem 1.2rem }
.fate p { font-size: 1.1rem; font-style: italic; line-height: 1.4 }
.fate button { justify-self: start }

footer { display: flex; flex-wrap: wrap; gap: 0.6rem; justify-content: center; padding-block: 0.5rem 2rem }

@media (width < 44rem) {
  .fate { padding-inline: 1rem }
}
