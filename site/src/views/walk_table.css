.walk { display: inline-flex; gap: 0.5rem; align-items: center }
input { width: 4.5rem }
