.toolbar { display: flex; flex-wrap: wrap; align-items: center; gap: 0.6rem 1rem }
.count { margin: 0 }
