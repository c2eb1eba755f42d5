.help { width: min(56rem, 100vw - 1.5rem); max-width: none }
header { display: flex; align-items: center; justify-content: space-between }
.columns { --gap: 2rem }
h2 { margin: 0 }
h3 { margin: 0 0 0.4rem }
p { margin: 0 0 0.7rem }
