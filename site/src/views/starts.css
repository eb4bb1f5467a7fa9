.starts { display: flex; align-items: center; gap: 0.6rem; padding-left: 0.6rem }
.segmented, button { flex: 1 }
button { font-size: inherit }
.only p { flex: 1; line-height: 1.25 }
.only button { flex: none }

@container (width < 18rem) {
  .starts { flex-wrap: wrap; gap: 0.25rem 0.6rem; padding-left: 0 }
  .segmented, .only p { flex-basis: 100% }
}
