.topics { display: grid; grid-template-columns: repeat(auto-fit, minmax(min(280px, 100%), 1fr)); gap: 20px 32px }
ul { margin: 6px 0 0; padding-inline-start: 18px }
p { margin: 6px 0 }
