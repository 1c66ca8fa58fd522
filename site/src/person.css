.address { min-width: 0; font-size: .8125rem; overflow-wrap: anywhere }
