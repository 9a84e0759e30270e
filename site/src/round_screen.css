.progress { display: grid; grid-template-columns: repeat(auto-fill, minmax(9rem, 1fr)); gap: 1rem 2rem; padding: 0; list-style: none }
li { display: flex; flex-wrap: wrap; align-content: end; justify-content: space-between; gap: 0.3rem 0.5rem; margin: 0; overflow-wrap: anywhere }
progress { width: 100% }
