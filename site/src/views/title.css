h1 {
  position: absolute;
  inset: 7vh 1rem auto;
  font-size: clamp(2.1rem, 6.2vw, 4.6rem);
  font-weight: 400;
  letter-spacing: 0.02em;
  text-align: center;
  text-shadow: 0 2px 24px rgb(30 16 40 / 0.6);
}

section {
  display: grid;
  gap: 0.9rem;
  justify-items: center;
  max-width: 38rem;
  margin: 0 auto;
  text-align: center;
  text-wrap: balance;
}

p, small { color: var(--faded) }
.lead { color: var(--cream); font-size: 1.25rem; line-height: 1.4 }
.invitation { color: var(--amber); font-size: 1.15rem }
.primary { margin-top: 0.4rem; padding: 0.7rem 2.2rem; font-size: 1.15rem }
