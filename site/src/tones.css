.legend { display: flex; flex-wrap: wrap; gap: .4rem 1.1rem; margin: 0; padding: 0; font-size: .85rem }
.legend li { display: flex; align-items: center; gap: .35rem }
.swatch { width: 1rem; height: 1rem; border-radius: 4px }
