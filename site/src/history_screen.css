.history { max-width: 46rem }
li { align-items: start; flex-wrap: nowrap }
.mark { display: grid; place-items: center; flex: none; width: 2rem; height: 2rem; border-radius: 50%; background: var(--muted) }
