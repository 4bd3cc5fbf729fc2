.summary { display: flex; flex-wrap: wrap; align-items: center; gap: 1.5rem 3rem; margin-block: 1.5rem 2.5rem; }
.summary .panel { flex: 3 1 22rem; }

.averages { display: grid; flex: 2 1 20rem; grid-template-columns: 1fr 1fr; gap: 1.25rem; margin: 0; }
.averages > div { padding-top: 0.7rem; border-top: 2px solid; }
dt { color: inherit; font-size: 1rem; font-weight: 600; }
dd { margin: 0.35rem 0 0; }

.pairs { display: grid; grid-template-columns: repeat(auto-fit, minmax(15rem, 1fr)); gap: 2rem; margin-block: 1.5rem 3rem; }
