@import "stet/look";

@palette { color: #f2a444; gray: warm }

:root {
  --serif: "Iowan Old Style", "Palatino Linotype", Palatino, Georgia, "Liberation Serif", serif;
  --font-sans: var(--serif);
  --font-heading: var(--serif);
  --font-size: 17px;
  --radius: 6px;

  /* The canvas uses these four too, in picture/color.stet and picture/land.stet. */
  --earth: #1b1412;
  --amber: #f2a444;
  --ghost: #a9dbe6;
  --rose: #ff8fb1;

  --earth-raised: #281e1a;
  --edge: #4b3a30;
  --cream: #f3e7d3;
  --faded: #b9a78f;
  --paper: #efe2c6;
  --background: var(--earth);
}

body, .page { background: var(--earth); color: var(--cream) }

/* --side is the color of whichever side of the fence an element is about. */
.page { --side: var(--amber); --border: var(--edge); position: relative; min-height: 100dvh }
.far-side { --side: var(--ghost) }

h1, h2, h3, p { margin: 0 }

main { max-width: 70rem; margin: 0 auto; padding: 0.6rem 1.25rem 1.5rem }

.panorama { display: block; width: 100%; height: clamp(250px, min(100vh - 26rem, 72vw), 620px) }
[data-screen=title] .panorama { height: clamp(320px, min(100vh - 19rem, 105vw), 760px) }

.panel { padding: 0.8rem 1rem; border-top: 2px solid var(--side); border-radius: var(--radius); background: var(--earth-raised) }

.eyebrow { color: var(--side); font-size: 0.74rem; letter-spacing: 0.14em; text-transform: uppercase }

button:not(.plain, .link, .primary, .danger, [role=tab], th *) { border: 1px solid var(--edge); background: #382a23; color: var(--cream) }
button:not(.plain, .link, .primary, .danger, [role=tab], th *):enabled:hover { border-color: var(--amber) }
button.primary:enabled { background: var(--amber); color: var(--earth) }
button.primary:enabled:hover { background: #ffbb66 }

/* A tap on these words goes through to the button that they cover. */
.tapped { pointer-events: none }

@keyframes appear { from { opacity: 0 } }
