.debrief { grid-area: debrief; padding: 0.75rem 1rem 1rem; overflow-y: auto; outline: none }
