/* Its position, which its parts are placed from, is set by the layouts in style.css. */
.board {
  container-type: inline-size;
  overflow: hidden;
  border-radius: 14px;
  aspect-ratio: 840 / 720;
}

.banner {
  position: absolute;
  top: 2%;
  left: 2%;
  padding: 0.3em 0.9em;
  border-radius: 1em;
  background: #111a24d8;
  font-size: clamp(0.8rem, 3cqw, 1.05rem);
}

/* Larger type takes two lines on a small hill, and they have to end above its top row. */
@container (width < 19rem) {
  .banner { top: 2px; margin-right: 2%; padding: 2px 0.4em; border-radius: 0.5em; line-height: 1 }
}

.height {
  position: absolute;
  padding: 0 0.18em;
  border-radius: 0.3em;
  translate: -50% -50%;
  background: #2a1d14b8;
  color: #fff6e3;
  font: 600 max(12px, 2.1cqw) / 1 var(--font-sans);
  pointer-events: none;
  user-select: none;
}

/* A square takes up 116 by 92 of the picture's 840 by 720. */
button {
  position: absolute;
  width: calc(100% * 116 / 840);
  height: calc(100% * 92 / 720);
  min-width: 0;
  min-height: 0;
  padding: 0;
  border-radius: 0;
  translate: -50% -50%;
  clip-path: polygon(19% 10%, 100% 24.5%, 81% 90%, 0 75.5%);
  outline: none;
}

/* An animal's head rises over the square behind it, and a press there is meant for the animal. */
button.occupied { clip-path: polygon(19% 0, 81% 0, 81% 21%, 100% 24.5%, 81% 90%, 0 75.5%, 19% 10%) }
button:hover { background: #ffffff24 }
button:focus-visible { background: #2f8cff80 }
