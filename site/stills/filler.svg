<svg xmlns="http://www.w3.org/2000/svg" viewBox="0 0 160 90">
  <path fill="#c4c4c4" d="M0 0h23v62H0z"/><path fill="#c7c234" d="M23 0h23v62H23z"/>
  <path fill="#36bcc2" d="M46 0h23v62H46z"/><path fill="#3cb24a" d="M69 0h23v62H69z"/>
  <path fill="#b848b4" d="M92 0h23v62H92z"/><path fill="#c23a36" d="M115 0h23v62h-23z"/>
  <path fill="#3340b8" d="M138 0h22v62h-22zM0 62h23v7H0z"/><path fill="#15161a" d="M23 62h137v7H23zM0 69h160v21H0z"/>
  <path fill="#b848b4" d="M46 62h23v7H46z"/><path fill="#36bcc2" d="M92 62h23v7H92z"/><path fill="#c4c4c4" d="M138 62h22v7h-22z"/>
  <path fill="#12304f" d="M0 69h29v21H0z"/><path fill="#eee" d="M29 69h29v21H29z"/><path fill="#351a66" d="M58 69h29v21H58z"/>
</svg>
