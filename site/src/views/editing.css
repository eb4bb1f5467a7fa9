.surprises { display: flex; align-items: center; gap: 0.4rem; padding-left: 0.6rem; white-space: nowrap }
.segmented, .pair { display: flex; margin-top: 0.5rem }
.segmented span { align-self: center; padding-inline: 0.4rem }
.pair { gap: 0.4rem }
button { flex: 1 1 auto; min-width: 0; padding-inline: 0.2rem; font-size: inherit }
.segmented button[aria-pressed="true"] { box-shadow: inset 0 0 0 2px var(--chosen) }
.coats button { gap: 0.25rem }
#snow-line { margin-top: 0.5rem }

/* On the smallest phone held sideways, this keeps the whole of the first panel in sight. */
@media (max-height: 24rem) {
  .segmented, .prompt { margin-top: 0.25rem }
}

@container (width < 18rem) {
  .surprises, .pair { flex-wrap: wrap; padding-left: 0 }
  .surprises span, .segmented span { flex-basis: 100%; min-height: 0 }
}
