.fields { display: grid; grid-template-columns: 2fr 1fr 1fr; gap: .75rem }
.fields input { width: 100%; min-width: 0 }
