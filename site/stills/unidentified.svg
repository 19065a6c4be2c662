<svg xmlns="http://www.w3.org/2000/svg" viewBox="0 0 160 90">
  <path fill="#5b6370" d="M0 0h160v90H0z"/>
  <g fill="none" stroke="#c9ced6"><path d="M0 45h160M80 0v90"/><circle cx="80" cy="45" r="34" stroke-width="2"/></g>
  <circle cx="80" cy="45" r="27" fill="#3a414d"/>
  <path fill="none" stroke="#fff" stroke-width="5" stroke-linecap="round" d="M71 38q1-9 9-9t9 8q0 5-5 7t-4 7M80 60v.1"/>
</svg>
