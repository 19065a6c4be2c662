.unread { display: grid; gap: 0.5rem }
p { margin: 0; font-size: 0.875rem }
