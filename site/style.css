@import "stet/look";

@palette { color: #f2a444; gray: warm }

:root {
  --serif: "Iowan Old Style", "Palatino Linotype", Palatino, Georgia, "Liberation Serif", serif;
  --font-sans: var(--serif);
  --font-heading: var(--serif);
  --font-size: 17px;
  --radius: 6px;

  /* The canvas uses these three too, in picture/color.stet and picture/land.stet. */
  --earth: #1b1412;
  --amber: #f2a444;
  --ghost: #a9dbe6;

  --earth-raised: #281e1a;
  --edge: #4b3a30;
  --cream: #f3e7d3;
  --faded: #b9a78f;
}

body { background: var(--earth); color: var(--cream) }

.panorama { display: block; width: 100%; height: clamp(250px, 50vh, 560px) }
