.board { position: relative; overflow: hidden; border-radius: 14px; background: #1b2836 }
canvas { display: block; width: 100%; height: auto }
