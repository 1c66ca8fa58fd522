.still-saving { margin: 0; font-size: .875rem; font-weight: 600 }
