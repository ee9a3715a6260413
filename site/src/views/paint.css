.name { display: inline-flex; align-items: center; gap: 0.45em; max-width: min(100%, 16rem); vertical-align: bottom }
.words { overflow: hidden; text-overflow: ellipsis; white-space: nowrap }
.dots { display: inline-flex; flex: none }

.dot {
  width: 0.8em;
  height: 0.8em;
  border-radius: 50%;
  box-shadow: 0 0 0 1px var(--background);
  print-color-adjust: exact;
}

.dot + .dot { margin-left: -0.25em }
