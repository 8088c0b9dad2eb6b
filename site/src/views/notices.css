.notices { display: grid; gap: 0.5rem }
.notices:empty { position: absolute }

p { margin: 0; font-size: 0.82rem }
