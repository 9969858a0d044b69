/* This takes a row of its own, under the ending's buttons. */
.sent { display: grid; flex-basis: 100%; gap: 0.3rem; justify-items: center; scroll-margin-bottom: 1rem; text-align: center }

[role=status] { color: var(--amber) }
.address { padding: 0.4rem 0.8rem; border-radius: var(--radius); background: var(--earth-raised); overflow-wrap: anywhere; user-select: all }
