.verdict { margin-top: 0.3rem }
.next { display: flex; flex-wrap: wrap; gap: 0.5rem; min-height: 2rem; margin-top: 0.6rem }
.maps { display: grid; grid-template-columns: repeat(auto-fill, minmax(5.25rem, 1fr)); gap: 0.3rem; margin: 0.6rem 0 }
.segmented { display: flex }
.segmented button { flex: 1 1 auto; padding-inline: 0.3rem; font-size: 0.8rem }

@container (width < 18rem) {
  .next button { flex-shrink: 1; height: auto; white-space: normal }
}
