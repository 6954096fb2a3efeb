li { align-items: center }
p { flex: 1; overflow-wrap: anywhere }
