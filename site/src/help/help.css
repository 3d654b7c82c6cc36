.steps { display: grid; grid-template-columns: repeat(auto-fit, minmax(min(100%, 280px), 1fr)); gap: 16px }
section p, ul { margin: 8px 0 0 }
ul { padding-left: 1.2em; font-size: .93rem }
.par { display: grid; grid-template-columns: repeat(auto-fit, minmax(min(100%, 320px), 1fr)); align-items: end; gap: 0 40px }
