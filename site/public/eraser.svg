<svg xmlns="http://www.w3.org/2000/svg" width="20" height="20"><circle cx="10" cy="10" r="8.5" fill="#f6c5bd" fill-opacity=".7" stroke="#7a4a42"/></svg>
