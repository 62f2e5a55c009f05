.lanes { display: grid; grid-template-columns: fit-content(7rem) 1fr; gap: 0.5rem 0.75rem; align-items: center; font-size: 0.9rem }
.name { overflow-wrap: anywhere }
.together { margin-top: 0.6rem }
