.publication { display: inline-flex; flex-wrap: wrap; align-items: center; gap: 0.35rem 0.6rem }
