h2 { overflow-wrap: anywhere }

/* The fields below stay put as a bend is typed. */
.outcome { display: grid; align-content: start; gap: .5rem; min-height: 7.5rem }
.outcome p { margin: 0 }
.bend { font-weight: 600 }
