.car { height: auto; min-height: 2.75rem; white-space: normal; overflow-wrap: anywhere }
