.chart { display: flex; gap: 3px; margin-top: 0.7rem; font-size: 0.78rem; text-align: center }
.axis, .day { display: grid; grid-template: repeat(7, 1.15rem) 1.4rem / 1fr; gap: 1px; place-items: stretch }
.axis { width: 1.9rem; line-height: 1.15rem; color: var(--muted-foreground) }
.axis .current { border-radius: 3px; background: var(--line); color: var(--gold); font-weight: 700 }
b { font-size: 0.78rem; font-weight: 500; line-height: 1.4rem; text-align: center }

.day { flex: 1; min-width: 0; height: auto; padding: 0; overflow: hidden; border-radius: 4px }
.day span { display: grid; place-items: center }
.past { opacity: 0.45 }
.today { box-shadow: 0 0 0 2px var(--gold) }
.today b { background: var(--gold); color: var(--night); font-weight: 700 }
.day:hover, .day[aria-pressed="true"] { opacity: 1; box-shadow: 0 0 0 2px var(--chosen) }

.hare::after {
  content: "";
  width: 0.8rem;
  height: 0.8rem;
  border: 2px solid var(--night);
  border-radius: 50%;
  background: #ffd84a;
}

/* Where two digits wouldn't fit under a day, the second week has a row and an axis of its own. */
.second-week { display: none }

@container (width < 18rem) {
  .chart:has(.day:nth-of-type(10)) { display: grid; grid-template-columns: auto repeat(7, 1fr); row-gap: 0.5rem }
  .chart:has(.day:nth-of-type(10)) .second-week { display: grid; grid-area: 2 / 1 }
}
