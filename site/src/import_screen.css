.pasted { min-height: 7rem; max-height: 16rem; white-space: pre; overflow: auto }
.mistakes { overflow-wrap: anywhere }
.mistakes ul { margin: .5rem 0; padding-inline-start: 1.25rem }
.example { overflow-x: auto; white-space: nowrap }
h2 { font-size: 1.1rem }
form { max-width: none }
