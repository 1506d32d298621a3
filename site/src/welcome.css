.welcome { display: grid; min-height: 100dvh }
.door { display: grid; gap: 1rem; align-content: center; padding: 2rem 1rem }

.pitch {
  display: grid;
  gap: 1.5rem;
  align-content: center;
  padding: clamp(1.5rem, 6vw, 5rem);
  color: white;
  background: var(--night-sky);
}

h1 { font-size: clamp(1.9rem, 4vw, 3.2rem); line-height: 1.1 }
ul { display: grid; gap: .8rem; padding: 0; list-style: none; font-size: 1.05rem }
li { display: flex; gap: .75rem; align-items: center }
.pitch :global(svg) { flex: none; color: var(--guest) }

@media (min-width: 52rem) { .welcome { grid-template-columns: 1.1fr 1fr } }
