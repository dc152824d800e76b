img { position: absolute; max-width: none; }
p { margin: 0; color: var(--muted-foreground); font-size: 0.85rem; }
