@import "stet/look";

@palette { color: #e9b45f; gray: cool }

:root {
  --font-heading: "Iowan Old Style", "Palatino Linotype", Palatino, Georgia, serif;
  --radius: 8px;
  --night: #111a24;
  --panel: #1a2634;
  --line: #34455a;
  --gold: #f0c274;
  --safe: #6fe3b0;
  --deadly: #ff8d80;
  --chosen: #7cc4ff;
  --brown: #a0733e;
  --snow: #f0f5fb;
}

/* The page is always dark, and the look's gray surfaces take on the blue of the evening. */
.page {
  --background: var(--night);
  --card: #26364a;
  --popover: var(--panel);
  --muted: #223042;
  --secondary: #26364a;
  --accent: #2c3e55;
  --border: var(--line);
  --muted-foreground: #aebbcb;
}

html, body, .page { background: var(--night) }

/* The picture is as large as it can be while all of it fits in the window. */
.page {
  --sidebar: 23rem;
  --gutter: 1rem;
  --picture-height: calc(100dvh - 5.5rem);
  max-width: max(640px, var(--picture-height) * 840 / 720 + var(--sidebar) + 3 * var(--gutter));
  margin: 0 auto;
  padding: 0 var(--gutter) var(--gutter);
}

.masthead { display: flex; flex-wrap: wrap; align-items: center; gap: 0.5rem; padding: 0.9rem 0 }
.masthead > button { min-width: 0; max-width: 100%; flex-shrink: 1 }
.masthead .name { max-height: 1lh; overflow: hidden; text-overflow: ellipsis; white-space: pre }
h1 { flex: none; margin: 0 auto 0 0; font-size: 1.6rem; font-weight: 500; color: var(--snow) }

main {
  display: grid;
  grid-template-columns: minmax(0, 1fr) var(--sidebar);
  align-items: start;
  gap: var(--gutter);
}

/*
 * With the usual type, the panels are at least 18rem wide. Larger type can leave them less, and each
 * view then wraps its rows.
 */
aside { container-type: inline-size; display: grid; grid-template-columns: minmax(0, 1fr); gap: 0.6rem }
h2, h3 { font-family: var(--font-heading) }
h2 { margin: 0; font-size: 1.4rem; font-weight: 500 }
h3 { margin: 0; font-size: 1.15rem; font-weight: 500 }
p { margin: 0 }
dialog :is(h2, p) { overflow-wrap: anywhere }
.caption { font-size: 0.82rem; color: var(--muted-foreground) }
.panel { padding: 0.75rem 1rem; border-radius: 14px; background: var(--panel) }

/* A prompt keeps its height as its words change, so that the forecast below it holds still. */
.prompt { min-height: 2lh }
.prompt, .notice { margin-top: 0.5rem }
.notice { color: var(--gold) }

details { margin: 0; padding: 0; border: 0; font-size: 0.82rem }
summary { margin: 0; padding: 0; min-height: 0; font-size: 0.9rem }

.swatch { display: inline-block; flex: none; width: 0.9rem; height: 0.9rem; border-radius: 3px }
.brown { background: var(--brown) }
.rust { background: #e08543 }
.ash { background: #a3abb8 }
.white { background: var(--snow) }
.patchy { background: repeating-linear-gradient(135deg, var(--snow) 0 4px, #b99a70 4px 8px) }

/* These have no words, so they keep their colors in high contrast. */
.swatch, .day span, .board button { forced-color-adjust: none }

@media (max-width: 54rem) {
  .page { padding-inline: 0.5rem }
  .masthead { gap: 0.35rem; padding: 0.5rem 0 }
  main { grid-template-columns: minmax(0, 1fr); gap: 0.6rem }
}

/* Here the panels scroll behind the hill, so a control that gets the focus has to stop below it. */
@media (max-width: 54rem) and (max-aspect-ratio: 3 / 5) {
  aside :is(button, input, summary) { scroll-margin-top: calc(100vw * 720 / 840) }
}

@media (max-width: 40rem) and (orientation: portrait), (width < 640px) {
  h1 { font-size: clamp(1.1rem, 5.2vw, 1.6rem) }
  .masthead > button { padding-inline: 0.45rem; font-size: 0.8rem }
  .masthead .segmented { flex-basis: 100% }
  .masthead .segmented button { flex: 1; padding-inline: 0.35rem }
}

/* A long name is cut short, and doesn't push the hill down. */
@media (orientation: landscape) and (min-width: 640px) {
  .masthead { flex-wrap: nowrap }
  .masthead .segmented { flex: none }
}

/* On a phone held sideways, the panels stay beside the hill, and all around it is drawn tighter. */
@media (orientation: landscape) and (min-width: 640px) and ((max-width: 54rem) or (max-height: 33rem)) {
  .page { --sidebar: min(45vw, 23rem); --gutter: 0.5rem; --picture-height: calc(100svh - 4rem) }
  .masthead { padding: 0.35rem 0 }
  main { grid-template-columns: minmax(0, 1fr) var(--sidebar); gap: var(--gutter) }
  h1, h2 { font-size: 1.15rem }
  .masthead button, aside, .moves button { font-size: 0.875rem }
  .panel { padding: 0.5rem 0.6rem }
  aside :is(button, input, summary) { scroll-margin-block: var(--gutter) }
}

/* With larger type, the title may take two lines and an icon goes, to leave room for the name. */
@media (orientation: landscape) and (640px <= width < 40rem) {
  h1 { flex: 1 0 6em; line-height: 1 }
  .masthead > button, .masthead .segmented button { padding-inline: 0.35rem }
  #hillside > :first-child { display: none }
}

@container (width < 18rem) {
  .panel { padding-inline: 0.5rem }
  aside .segmented { flex-wrap: wrap }
}
