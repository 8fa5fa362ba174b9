main { display: grid; grid-template-columns: repeat(auto-fit, minmax(min(20rem, 100%), 1fr)); gap: 2rem 3rem; align-items: center; align-content: center; max-width: 60rem; min-height: 100dvh; margin-inline: auto; padding: 1.5rem }
h1 { font-size: 2.2rem; line-height: 1.1 }
.name { display: flex; align-items: center; gap: .5rem; font-size: 1.1rem; font-weight: 700; color: var(--primary-text) }
.picture { width: 25.8rem; max-width: 100% }
