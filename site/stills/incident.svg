<svg xmlns="http://www.w3.org/2000/svg" viewBox="0 0 160 90">
  <path fill="#161e36" d="M0 0h160v90H0z"/>
  <circle cx="26" cy="38" r="24" fill="#3b82f6" opacity=".3"/><circle cx="26" cy="38" r="5" fill="#9cc4ff"/>
  <circle cx="134" cy="38" r="24" fill="#ef4444" opacity=".3"/><circle cx="134" cy="38" r="5" fill="#ffabab"/>
  <path fill="#2b3242" d="M0 64h160v26H0z"/>
  <path fill="#ffd12e" stroke="#ffd12e" stroke-width="5" stroke-linejoin="round" d="M80 16l23 40H57z"/>
  <path stroke="#11151c" stroke-width="5" d="M80 29v14M80 47v5"/>
  <path fill="#f5792a" d="M24 60h4l7 22h3v3H14v-3h3zM132 60h4l7 22h3v3h-24v-3h3z"/>
  <path stroke="#ffd12e" stroke-width="5" d="M26 67q54 10 108 0" fill="none"/>
  <path stroke="#11151c" stroke-width="5" stroke-dasharray="6" d="M26 67q54 10 108 0" fill="none"/>
</svg>
