/* It shrinks to stay beside the tabs on a phone. */
.search { flex: 1 1 7rem; max-width: 16rem; min-width: 0 }
.search input { width: 100%; min-width: 0 }
