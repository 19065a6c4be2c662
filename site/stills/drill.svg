<svg xmlns="http://www.w3.org/2000/svg" viewBox="0 0 160 90">
  <path fill="#c3ccd3" d="M0 0h160v90H0z"/>
  <g fill="#7d858e" opacity=".8"><circle cx="136" cy="26" r="13"/><circle cx="148" cy="13" r="14"/><circle cx="124" cy="12" r="9"/></g>
  <path fill="#586069" d="M0 68h160v22H0z"/>
  <path fill="#f58a24" d="M124 48q-2-11 6-17 0 6 4 7 0-9 8-13-1 9 5 13 4 4 2 10z"/>
  <path fill="#eef1f4" d="M160 44h-42q-16 3-20 14 3 8 20 8h42z"/><path fill="#2b3550" d="M104 53l6-5h5v5zM128 48h8v12h-8z"/>
  <path fill="#ffd12e" d="M128 60h8l-14 24h-13z"/>
  <path fill="#d8322f" d="M6 52h46v-4h14l8 12v14H6z"/><path fill="#cfeaf7" d="M56 51h8l6 9H56z"/>
  <path fill="#fff" d="M6 64h68v3H6z"/><path fill="#3b82f6" d="M55 45h6v3h-6z"/>
  <g fill="#1b1f26" stroke="#1b1f26" stroke-width="6"><circle cx="18" cy="75" r="3"/><circle cx="33" cy="75" r="3"/><circle cx="62" cy="75" r="3"/></g>
  <path stroke="#444" stroke-width="3" d="M38 52l8-7"/>
  <path fill="none" stroke="#fff" stroke-width="3" stroke-linecap="round" stroke-dasharray="9 3" d="M47 44q38-36 78-8"/>
</svg>
