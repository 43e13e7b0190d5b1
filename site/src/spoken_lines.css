ul { margin: 0; padding: 0; font-size: 1.1rem; line-height: 1.4; list-style: none }

li { display: grid; grid-template-columns: 2rem minmax(0, 1fr); align-items: baseline; margin: 0 }
li > .phrase { padding: 0.06rem 0 0.06rem 0.8rem; border-inline-start: 2px solid transparent }
li.group > .phrase { border-color: var(--radio-rule) }
li.group + li:not(.group), li:not(.group) + li.group { margin-top: 0.4rem }

.margin {
  padding-inline-end: 0.6rem;
  color: var(--muted-foreground);
  font: 0.7rem var(--mono);
  text-align: end;
  white-space: nowrap;
  user-select: none;
}

.phrase { overflow-wrap: anywhere }
.word { font-family: var(--mono); font-weight: 700 }
.cue { color: var(--cue); font-style: italic }
.cue:not(:first-child) { margin-inline-start: 0.2em }
.cue:not(:last-child) { margin-inline-end: 0.2em }
.cue + .cue:not(:first-child) { margin-inline-start: -0.2em }
.which { font-weight: 700; text-decoration: underline; text-underline-offset: 0.2em }
.letter { color: var(--letter); font-weight: 600 }
.digit { color: var(--figure); font-weight: 600 }
.letter, .digit { margin-inline-end: 0.15em; white-space: nowrap }
