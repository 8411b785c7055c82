.hero {
  display: grid;
  justify-items: center;
  gap: 0.75rem;
  padding: clamp(1.5rem, 5vw, 3.5rem) 1rem;
  border-radius: 1rem;
  background: linear-gradient(160deg, var(--water-soft), color-mix(in srgb, var(--water) 40%, var(--background)));
}
.hero h1 { font-size: clamp(1.6rem, 4vw, 2.5rem) }
.hero p { margin: 0; font-size: 1.05rem }
.hero :global(input) { width: min(30rem, 100vw - 4rem); height: 3rem; font-size: 1.05rem }

.followed { display: grid; gap: 1rem; grid-template-columns: repeat(auto-fill, minmax(min(100%, 26rem), 1fr)) }
