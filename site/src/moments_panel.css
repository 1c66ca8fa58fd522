h2 { margin-inline-end: auto }
