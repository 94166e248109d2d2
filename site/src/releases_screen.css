.desks { display: grid; grid-template-columns: repeat(auto-fill, minmax(13rem, 1fr)); gap: .75rem; margin: 0; padding: 0; list-style: none }
.desks li { display: grid; align-content: start; gap: .125rem; margin: 0; padding: .625rem .75rem; border: 1px solid var(--border); border-radius: var(--radius) }
.desks a { font-weight: 600 }
.desks small { display: flex; align-items: center; gap: .25rem }
