select { height: 2.6rem; font-size: 1rem }
