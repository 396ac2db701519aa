.promise { display: grid; justify-items: start; gap: 0.15rem; margin-block: 0.2rem }
