.tools { display: flex; justify-content: space-evenly }
