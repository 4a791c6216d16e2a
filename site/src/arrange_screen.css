.entry { align-items: end }
.entry > :global(div) { flex: 1 1 12rem }
