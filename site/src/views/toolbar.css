.toolbar { display: flex; flex-wrap: wrap; align-items: center; gap: 0.35rem; }
.tune { display: grid; padding-block: 0.25rem; text-align: start; }
