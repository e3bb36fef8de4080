.welcome { display: grid; gap: 2rem 4rem; align-items: center }
h1 { font-size: clamp(1.9rem, 4vw, 3rem); line-height: 1.1 }
.lead { font-size: 1.125rem; color: var(--muted-foreground) }
.promise { display: flex; align-items: center; gap: .625rem; color: var(--muted-foreground) }

@media (min-width: 56rem) {
  .welcome { grid-template-columns: 1fr 24rem; min-height: 72vh }
}
