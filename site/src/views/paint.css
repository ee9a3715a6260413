.name { display: inline-flex; align-items: center; gap: 0.45em; max-width: 100%; vertical-align: bottom }

/* A name wraps and is never cut, since two lists may differ only in their last word. */
.words { overflow-wrap: anywhere; white-space: normal }
.dots { display: inline-flex; flex: none; flex-wrap: wrap; max-width: 2.5em; padding-left: 0.25em }

.dot {
  width: 0.8em;
  height: 0.8em;
  margin-left: -0.25em;
  border-radius: 50%;
  box-shadow: 0 0 0 1px var(--background);
  print-color-adjust: exact;
}
