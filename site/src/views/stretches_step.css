.entry .still { width: 3rem }

.subjects { display: grid; grid-template-columns: repeat(4, minmax(0, 1fr)); gap: 0.5rem }

.subjects label {
  position: relative;
  display: grid;
  grid-template-columns: minmax(0, 1fr);
  align-content: start;
  gap: 0.2rem;
  margin: 0;
  font-size: 0.72rem;
  font-weight: 400;
  line-height: 1.2;
  text-align: center;
  cursor: pointer;
}

/* The radio button covers its picture unseen, so that it keeps its clicks and its arrow keys. */
.subjects input { position: absolute; inset: 0; z-index: 1; width: 100%; height: 100%; margin: 0; opacity: 0 }
.subjects .still { opacity: 0.7 }
.subjects label:is(:hover, :has(:checked)) .still { opacity: 1 }
.subjects label:has(:checked) { font-weight: 700 }
.subjects label:has(:checked) .still { box-shadow: 0 0 0 2px var(--sign), 0 0 0 3.5px var(--board) }
.subjects label:has(:focus-visible) { outline: 2px solid var(--ring); outline-offset: 4px }

.with-button .beside-field { width: 100%; margin-top: 1.6rem }
.with-button > small { grid-column: 1 / -1 }
