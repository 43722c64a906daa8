.form { display: grid; grid-template-columns: minmax(0, 1fr); gap: 1rem; padding: 1rem 0 0 }
