.summary { display: grid; gap: .15rem; min-width: 0; overflow-wrap: anywhere }
.cited-by .row { gap: .1rem .75rem }
