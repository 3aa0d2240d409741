.code { font: 700 clamp(2.5rem, 8vw, 4rem) / 1 var(--font-heading); letter-spacing: 0.15em; user-select: all }
.words { gap: 0.4rem }
.words .badge { font-size: 0.9rem }
.stats dd { font-size: clamp(1rem, 2.4vw, 1.5rem); word-spacing: -0.3em }
