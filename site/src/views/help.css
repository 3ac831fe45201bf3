.welcome { display: flex; align-items: center; justify-content: space-between; gap: 1rem; margin: -0.25rem 0 0.6rem }
.welcome p { margin: 0 }
.welcome button { flex: none }

.halves { display: grid; grid-template-columns: repeat(auto-fit, minmax(15rem, 1fr)); align-items: start; gap: 1rem 2rem }
section { display: grid; gap: 0.5rem }
section p { margin: 0 }

.rules { margin: 0 0 0.5rem; padding-inline-start: 1.1rem }
.legend { --mark-size: 1.4rem; display: grid; gap: 0.3rem; margin: 0; padding: 0; list-style: none }
.legend li { display: flex; align-items: center; gap: 0.5rem; margin: 0 }

h2 { outline: none }
