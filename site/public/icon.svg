<svg xmlns="http://www.w3.org/2000/svg" viewBox="0 0 32 32"><path d="M5 2h22v28l-3.7-3-3.6 3-3.7-3-3.7 3-3.6-3L5 30z" fill="#8f1d21"/><path d="M10 9h12M10 14h12M16 20h6" stroke="#fffdf7" stroke-width="2"/></svg>
