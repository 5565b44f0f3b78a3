.stack { --gap: 0.6rem }
button { width: 100% }
.car { height: auto; min-height: 2.75rem; white-space: normal; overflow-wrap: anywhere }
