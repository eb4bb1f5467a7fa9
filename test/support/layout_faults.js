// Lists what's wrong with the layout of the dialog that's in front, or of the page if there's none.
(() => {
  const faults = [];
  const scope = [...document.querySelectorAll('dialog:modal')].at(-1) ?? document.body;
  const all = selector => [...scope.querySelectorAll(selector)].filter(isShown);
  const nameOf = element => `"${(element.ariaLabel ?? element.textContent).slice(0, 24)}"`;

  function isShown(element) {
    return element.checkVisibility({visibilityProperty: true}) && !element.closest('.sr-only, textarea *');
  }

  // A pixel is allowed for rounding.
  function overlaps(a, b) {
    return Math.min(a.right, b.right) - Math.max(a.left, b.left) > 1
      && Math.min(a.bottom, b.bottom) - Math.max(a.top, b.top) > 1;
  }

  function holds(outer, inner) {
    return inner.left >= outer.left - 1 && inner.right <= outer.right + 1
      && inner.top >= outer.top - 1 && inner.bottom <= outer.bottom + 1;
  }

  // A box for each line of a text, without the room that its font leaves above and below the letters.
  function linesOf(text, end = text.length) {
    const range = new Range();
    range.setStart(text, 0);
    range.setEnd(text, end);
    return [...range.getClientRects()].map(
      line => new DOMRect(line.x, line.y + line.height * 0.15, line.width, line.height * 0.7));
  }

  // What's scrolled out of its box can't overlap anything.
  function inSight(element, box) {
    const frame = element.closest('dialog > *')?.getBoundingClientRect() ?? box;
    const top = Math.max(box.top, frame.top), bottom = Math.min(box.bottom, frame.bottom);
    return new DOMRect(box.x, top, box.width, Math.max(0, bottom - top));
  }

  document.getAnimations().forEach(animation => animation.finish());
  scrollTo(0, 0);
  for (const element of [document.documentElement, scope, ...all('*')]) {
    const canScroll = element == document.documentElement || /auto|scroll/.test(getComputedStyle(element).overflowX);
    if (canScroll && element.scrollWidth > element.clientWidth) faults.push(`${element.tagName} scrolls sideways`);
  }

  const controls = all('button, input, textarea, summary');
  const pieces = [...controls.filter(control => !control.closest('.board')), ...all('svg')]
    .map(element => ({element, box: element.getBoundingClientRect()}));
  for (const element of all(':not(textarea)')) {
    for (const text of element.childNodes) {
      if (text.nodeType != Node.TEXT_NODE || !text.data.trim()) continue;

      // The hillside's name may be cut short after its first three characters.
      const isName = element.matches('#hillside .name');
      const lines = linesOf(text, isName ? [...text.data].slice(0, 3).join('').length : text.length);
      if (isName && !holds(element.getBoundingClientRect(), lines[0])) faults.push('the name is lost');
      pieces.push(...lines.map(box => ({element, box})));
    }
  }

  for (const [at, {element, box}] of pieces.entries()) {
    const frame = element.parentElement.closest('.panel, .board, .toast');
    for (const outer of [element.closest('button'), frame].filter(Boolean)) {
      if (!holds(outer.getBoundingClientRect(), box)) faults.push(`${nameOf(element)} spills out`);
    }
    if (box.left < -1 || box.right > document.documentElement.clientWidth + 1) {
      faults.push(`${nameOf(element)} is off the side`);
    }
    for (const other of pieces.slice(0, at)) {
      const areNested = element.contains(other.element) || other.element.contains(element);
      if (overlaps(box, other.box) && !areNested
          && overlaps(inSight(element, box), inSight(other.element, other.box))) {
        faults.push(`${nameOf(element)} overlaps ${nameOf(other.element)}`);
      }
    }
  }

  for (const control of controls.filter(control => !control.disabled)) {
    const canBePressed = ['start', 'center', 'end'].some(block => {
      control.scrollIntoView({block, behavior: 'instant'});
      const box = control.getBoundingClientRect();
      return control.contains(document.elementFromPoint(box.x + box.width / 2, box.y + box.height / 2));
    });
    if (!canBePressed) faults.push(`${nameOf(control)} can't be pressed`);
  }

  scrollTo(0, 0);
  return [...new Set(faults)];
})()
