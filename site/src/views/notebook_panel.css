/* Ruled paper with a red margin. The page's colors are too pale for it, so it has darker ones. */
.paper {
  --pencil: #2e2a24;
  --faint: #62584a;
  --rule: #9db7c680;
  --copper: #a8500f;
  --chalk: #155fa8;
  --wrong: #a81f2d;
  --right: #1a6636;
  --ruling: 2.25rem;
  color: var(--pencil);
  background: linear-gradient(90deg, #0000 0.75rem, #d9777780 0 calc(0.75rem + 1px), #0000 0), #f5ebd2;
  font-size: 0.8rem;
  line-height: 1rem;
}

h3, p { margin: 0 }
h3 { font: italic 700 1.05rem/1.3rem var(--font-heading); color: inherit }

/* The top of the pad has the holes for its wire. */
#tally {
  display: grid;
  grid-template-columns: auto minmax(0, 1fr);
  align-items: baseline;
  gap: 0 0.5rem;
  padding: 0.9rem 0.6rem 0.3rem 1.2rem;
  border-radius: 6px 6px 0 0;
  border-bottom: 3px double var(--rule);
  mask: radial-gradient(circle at 50% 0.45rem, #0000 0.17rem, #000 0.22rem) 0 0 / 1.1rem 100% round;
}

#count { font-weight: 700; text-align: right; white-space: nowrap }

#notebook { padding-bottom: 0.6rem; border-radius: 0 0 14px 6px }
ol, ul { margin: 0; padding: 0; list-style: none }
li { margin: 0; border-bottom: 1px solid var(--rule) }

.purpose {
  padding: 0 0.6rem 0 1.2rem;
  font: italic 0.95rem/1.75rem var(--font-heading);
  color: var(--faint);
  background: linear-gradient(#0000 calc(1.75rem - 1px), var(--rule) 0) 0 0 / 100% 1.75rem;
}

.entry {
  display: grid;
  grid-template: "name sketch result" 1fr "echo sketch mend" 1fr / 11.4em minmax(0, 1fr) 6.7em;
  gap: 0 0.3rem;
  width: 100%;
  height: var(--ruling);
  padding: 0.1rem 0.4rem 0.1rem 1.2rem;
  white-space: nowrap;
}

button.entry { border-radius: 0; outline-color: var(--chalk); outline-offset: -2px }
button.entry:hover { background: #2e2a2410 }

/* The chosen line is highlighted, and has a bar in the margin too. */
button.entry[aria-current=true] { color: inherit; background: #ffd75e70; box-shadow: inset 0.3rem 0 var(--pencil) }

.name { grid-area: name; font-weight: 600 }
.echo { grid-area: echo; color: var(--faint); font-style: italic }
.sketch { grid-area: sketch; min-height: 0 }
.result { grid-area: result; color: var(--wrong); text-align: right }
.result.matches { color: var(--right); font-weight: 700 }
.mend { grid-area: mend; justify-self: end; padding: 0 0.3rem; border-radius: 3px; rotate: -2deg; color: #fff8e8; background: var(--wrong); font-weight: 700 }

.valve-note { padding: 0.3rem 0.4rem 0.3rem 1.2rem; font: italic 0.85rem/1rem var(--font-heading) }
