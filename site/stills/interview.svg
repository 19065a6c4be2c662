<svg xmlns="http://www.w3.org/2000/svg" viewBox="0 0 160 90">
  <path fill="#27474f" d="M0 0h160v90H0z"/><circle cx="100" cy="40" r="42" fill="#33606a"/>
  <path fill="#8fc3d6" d="M12 12h40v38H12z"/><path stroke="#27474f" stroke-width="2" d="M32 12v38M12 31h40"/>
  <path fill="#1b2336" d="M66 90q0-30 24-32h20q24 2 24 32z"/><path fill="#fff" d="M91 58h18l-9 17z"/>
  <path fill="#a8704a" d="M94 48h12v11l-6 5-6-5z"/><ellipse cx="100" cy="37" rx="13" ry="16" fill="#bd835a"/>
  <path fill="#dcdcdc" d="M86 38q-3-21 14-21t14 21q-2-11-9-13-9 5-16 4z"/>
  <g fill="#1b2336"><circle cx="94" cy="37" r="1.3"/><circle cx="104" cy="37" r="1.3"/></g>
  <path fill="none" stroke="#6b3a26" stroke-width="1.3" d="M95 45q4 3 8 0"/><path fill="#ffd12e" d="M116 68h8v5h-8z"/>
  <path fill="#fff" d="M10 66h56v14H10z"/><path fill="#d8322f" d="M10 66h4v14h-4z"/>
  <path stroke="#27474f" stroke-width="2" d="M18 71h40M18 76h24"/>
</svg>
