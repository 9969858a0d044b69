figure { margin: 0 }
canvas { display: block; width: 100%; height: clamp(320px, 36vw, 400px); border-radius: 3px }
.pointing { cursor: pointer }

figcaption { display: grid; margin-top: 0.4rem; color: var(--faded); font-size: 0.88rem; text-align: center }
em { color: var(--ghost) }
