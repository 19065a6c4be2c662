// Tells a finger that's dragging a control from one that's scrolling the page.
