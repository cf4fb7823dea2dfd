li { display: flex; align-items: baseline; gap: 0.6rem; margin: 0; padding-block: 0.3rem }
