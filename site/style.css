@import "stet/look";

@palette { color: #e9b45f; gray: cool }

:root {
  --font-heading: "Iowan Old Style", "Palatino Linotype", Palatino, Georgia, serif;
  --radius: 8px;
  --night: #111a24;
  --panel: #1a2634;
  --line: #34455a;
  --gold: #f0c274;
  --safe: #6fe3b0;
  --deadly: #ff8d80;
  --chosen: #7cc4ff;
  --brown: #a0733e;
  --snow: #f0f5fb;
}

/* The page is always dark, and the look's gray surfaces take on the blue of the evening. */
.page {
  --background: var(--night);
  --card: #26364a;
  --popover: var(--panel);
  --muted: #223042;
  --secondary: #26364a;
  --accent: #2c3e55;
  --border: var(--line);
  --muted-foreground: #aebbcb;
}

html, body, .page { background: var(--night) }

h1 { flex: none; margin: 0 auto 0 0; font-size: 1.6rem; font-weight: 500; color: var(--snow) }
h2, h3 { font-family: var(--font-heading) }
h2 { margin: 0; font-size: 1.4rem; font-weight: 500 }
h3 { margin: 0; font-size: 1.15rem; font-weight: 500 }
p { margin: 0 }
dialog :is(h2, p) { overflow-wrap: anywhere }
.caption { font-size: 0.82rem; color: var(--muted-foreground) }
.panel { padding: 0.75rem 1rem; border-radius: 14px; background: var(--panel) }

/* A prompt keeps its height as its words change, so that the forecast below it holds still. */
.prompt { min-height: 2lh }
.prompt, .notice { margin-top: 0.5rem }
.notice { color: var(--gold) }

details { margin: 0; padding: 0; border: 0; font-size: 0.82rem }
summary { margin: 0; padding: 0; min-height: 0; font-size: 0.9rem }

.swatch { display: inline-block; flex: none; width: 0.9rem; height: 0.9rem; border-radius: 3px }
.brown { background: var(--brown) }
.rust { background: #e08543 }
.ash { background: #a3abb8 }
.white { background: var(--snow) }
.patchy { background: repeating-linear-gradient(135deg, var(--snow) 0 4px, #b99a70 4px 8px) }

/* These have no words, so they keep their colors in high contrast. */
.swatch, .day span, .board button { forced-color-adjust: none }

/*
 * The page has three layouts. A window is *wide* if it's wider than it's tall, from 640px across.
 *
 *   Layout   Window                                    The panels are
 *   tight    wide, up to 54rem across or 33rem high    beside the hill, with less around them
 *   stacked  not wide, up to 54rem across              below the hill
 *   roomy    any other                                 beside the hill
 *
 * A limit in pixels is room for the hill, which is the same with any type. A limit in rems is room
 * for words, and grows with the browser's default type: 54rem is 864px at the usual 16, and 1296px
 * at 24. No view's own style file chooses a layout.
 */

/* Roomy, which the other two start from. The hill is as large as it can be while all of it fits. */
.page {
  --sidebar: 23rem;
  --gutter: 1rem;
  --picture-height: calc(100dvh - 5.5rem);
  max-width: max(640px, var(--picture-height) * 840 / 720 + var(--sidebar) + 3 * var(--gutter));
  margin: 0 auto;
  padding: 0 var(--gutter) var(--gutter);
}

.masthead { display: flex; flex-wrap: wrap; align-items: center; gap: 0.5rem; padding: 0.9rem 0 }
.masthead > button { min-width: 0; max-width: 100%; flex-shrink: 1 }
.masthead .name { max-height: 1lh; overflow: hidden; text-overflow: ellipsis; white-space: pre }

main {
  display: grid;
  grid-template-columns: minmax(0, 1fr) var(--sidebar);
  align-items: start;
  gap: var(--gutter);
}

/* The hill stays in view while the forecast and the maps are scrolled. */
.board { position: sticky; top: 0; z-index: 1 }
aside { container-type: inline-size; display: grid; grid-template-columns: minmax(0, 1fr); gap: 0.6rem }

/* A wide window. */
@media (orientation: landscape) and (width >= 640px) {
  /* The masthead is one row, so a long name is cut short, and doesn't push the hill down. */
  .masthead { flex-wrap: nowrap }
  .masthead .segmented { flex: none }

  /* Tight, as on a phone held sideways. */
  @media (width <= 54rem) or (height <= 33rem) {
    .page { --sidebar: min(45vw, 23rem); --gutter: 0.5rem; --picture-height: calc(100svh - 4rem) }
    .masthead { padding: 0.35rem 0 }
    h1, h2 { font-size: 1.15rem }
    .masthead button, aside, .moves button { font-size: 0.875rem }
    .panel { padding: 0.5rem 0.6rem }
    aside :is(button, input, summary) { scroll-margin-block: var(--gutter) }

    @media (width <= 54rem) {
      .masthead { gap: 0.35rem }
    }

    /*
     * 40rem is 640px with the usual type, so it takes larger type for a wide window to be narrower.
     * The title may then take two lines, and an icon goes, to leave room for the name.
     */
    @media (width < 40rem) {
      h1 { flex: 1 0 6em; line-height: 1 }
      .masthead > button, .masthead .segmented button { padding-inline: 0.35rem }
      #hillside > :first-child { display: none }
    }
  }
}

/* A window that isn't wide. */
@media (orientation: portrait) or (width < 640px) {
  /* On a phone, the choice of players has a row of its own. Smaller type doesn't change that. */
  @media (width <= 40rem) or (width < 640px) {
    h1 { font-size: clamp(1.1rem, 5.2vw, 1.6rem) }
    .masthead > button { padding-inline: 0.45rem; font-size: 0.8rem }
    .masthead .segmented { flex-basis: 100% }
    .masthead .segmented button { flex: 1; padding-inline: 0.35rem }
  }

  /* Stacked, as on a phone held upright. */
  @media (width <= 54rem) {
    .page { padding-inline: 0.5rem }
    .masthead { gap: 0.35rem; padding: 0.5rem 0 }
    main { grid-template-columns: minmax(0, 1fr); gap: 0.6rem }

    /* In a tall window the panels scroll behind the hill, so a focused control stops below it. */
    @media (aspect-ratio <= 3 / 5) {
      aside :is(button, input, summary) { scroll-margin-top: calc(100vw * 720 / 840) }
    }

    /* In a shorter one the hill would leave them too little room, so it scrolls with them. */
    @media (aspect-ratio > 3 / 5) {
      .board { position: relative; z-index: auto }
    }
  }
}

/*
 * In any layout, larger type can leave the panels less than the 18rem that they have with the usual
 * type. Each view's style file then wraps its rows.
 */
@container (width < 18rem) {
  .panel { padding-inline: 0.5rem }
  aside .segmented { flex-wrap: wrap }
}
