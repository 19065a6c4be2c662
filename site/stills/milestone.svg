<svg xmlns="http://www.w3.org/2000/svg" viewBox="0 0 160 90">
  <path fill="#a9dcf5" d="M0 0h160v90H0z"/>
  <path fill="#4f93b8" d="M8 30Q80 8 152 26v46H8z"/>
  <path stroke="#cfeaf7" d="M26 24v48M44 21v51M62 19v53M80 18v54M98 18v54M116 19v53M134 22v50M8 46h144"/>
  <path fill="#fff" d="M0 31Q80 2 160 25v4Q80 10 0 35z"/>
  <rect x="68" y="25" width="24" height="14" rx="2" fill="#11151c"/>
  <path fill="none" stroke="#ffd12e" stroke-width="2" d="M72 29h7m-3.5 0v8M82 29h5v3.5h-5V36h6"/>
  <path fill="#dcd3c2" d="M0 72h160v18H0z"/><path fill="#b9313a" d="M66 72h28l14 18H52z"/>
  <circle cx="52" cy="48" r="5" fill="#8a5a3c"/><path fill="#23304d" d="M45 80V60q0-6 7-6t7 6v20z"/>
  <circle cx="108" cy="48" r="5" fill="#efc19c"/><path fill="#1f7a68" d="M100 80l2-20q0-6 6-6t6 6l2 20z"/>
  <path fill="#e23a44" d="M18 62q62 7 124 0v4q-62 7-124 0zM80 67l-12-7v14zM80 67l12-7v14z"/>
  <path stroke="#d9a514" stroke-width="3" d="M18 59v26M142 59v26"/>
  <circle cx="16" cy="14" r="5" fill="#e23a44"/><circle cx="25" cy="9" r="5" fill="#ffd12e"/><circle cx="143" cy="10" r="5" fill="#ff8a73"/>
</svg>
