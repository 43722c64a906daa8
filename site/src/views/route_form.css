.division { display: flex; justify-content: space-between; align-items: center; gap: 0.5rem; font-weight: 500 }
