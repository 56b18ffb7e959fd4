.welcome { display: grid; min-height: 100dvh }
.pitch { position: relative; display: grid; align-content: center; gap: 1.5rem; padding: 2rem clamp(1.5rem, 6vw, 6rem) 6rem; background: linear-gradient(#0b2f50, #14568c); color: white }
.name, li { display: flex; align-items: center; gap: .75rem }
.name { font: 600 1.2rem var(--font-heading) }
.name :global(svg), li :global(svg) { flex: none; color: #ffd479 }
h1 { max-width: 30rem; font-size: clamp(1.9rem, 3.6vw, 3rem); line-height: 1.1 }
ol { display: grid; gap: .75rem; margin: 0; padding: 0; font-size: 1.05rem }
.sea { position: absolute; inset: auto 0 0; width: 100%; height: 16%; fill: #ffffff1c }
.entrance { display: grid; align-content: center; padding: 2rem 1rem }

@media (min-width: 52rem) {
  .welcome { grid-template-columns: 6fr 5fr }
}
