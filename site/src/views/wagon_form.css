.wagon-form { width: min(62rem, 100vw - 1rem); max-width: none; padding: 1rem; background: var(--paper) }
header { display: flex; align-items: center; justify-content: space-between; margin-bottom: 0.6rem }
header h2 { margin: 0; font-family: var(--font-heading) }
.wagon-form .desk { padding: 0 }
#form-prompt { outline: none }
footer { margin-top: auto }
.spacers { display: grid; grid-template-columns: repeat(2, minmax(0, 1fr)); gap: 1rem }
