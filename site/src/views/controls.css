input { width: 100%; min-width: 0; }

.choices { display: flex; width: 100%; }
.choices :global(button) { flex: 1 1 auto; padding-inline: 0.3rem; }
.choices :global(button[aria-pressed="true"]) { background: var(--marker); color: #1c1a12; }
