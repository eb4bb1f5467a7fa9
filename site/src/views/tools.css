.tools { display: flex; flex-wrap: wrap; justify-content: space-evenly }
