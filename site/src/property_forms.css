.property-row { flex: 1; flex-wrap: nowrap }
.property { display: grid; flex: 1; min-width: 0 }

form.card { max-width: none }
