.clip { display: grid; grid-template-columns: minmax(0, 1fr) minmax(0, 1fr) auto; align-items: start; gap: 0.25rem 0.5rem }
.clip > button { margin-top: 1.6rem }
.slider { grid-column: 1 / -1 }
