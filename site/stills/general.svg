<svg xmlns="http://www.w3.org/2000/svg" viewBox="0 0 160 90">
  <linearGradient id="dusk" x2="0" y2="1"><stop stop-color="#5a7fc0"/><stop offset=".75" stop-color="#fbc48a"/></linearGradient>
  <path fill="url(#dusk)" d="M0 0h160v90H0z"/><circle cx="34" cy="62" r="12" fill="#ffe9b0"/>
  <path fill="#2b3550" d="M0 68V62h60v-4h44v4h21V42l-5-9h20l-5 9v20h25v6z"/><path fill="#ffe08a" d="M123 35h14l-2 4h-10z"/>
  <path fill="#3d4558" d="M0 68h160v22H0z"/><path stroke="#f3e3b3" stroke-width="2" stroke-dasharray="14 10" d="M4 80h160"/>
  <g transform="rotate(-11 72 30)">
    <path fill="#e2553f" d="M38 28l-5-14h7l12 14z"/>
    <path fill="#fff" d="M36 27h62q12 1 14 6-2 3-12 3H52q-10-2-16-9z"/>
    <path fill="#c3cddd" d="M70 33h15L64 46h-7z"/>
    <path stroke="#2b3550" stroke-width="1.5" stroke-dasharray="2 2" d="M56 30h42"/>
  </g>
</svg>
