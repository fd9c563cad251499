.settings { display: grid; grid-template-columns: 1fr 1fr; gap: 0.5rem 0.625rem }
label { min-width: 0; margin: 0; gap: 0.2rem; font-size: 0.8125rem }
input, select { width: 100%; min-width: 0 }
