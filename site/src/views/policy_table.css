b { font-weight: 600 }

.words { display: block; white-space: normal }
.words::first-letter { text-transform: uppercase }

.years { display: inline-flex; align-items: center; gap: 0.5rem }
.years span { width: 2.5rem; text-align: left }
.years input { width: 3.75rem; text-align: right }
