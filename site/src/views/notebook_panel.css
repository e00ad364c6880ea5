/* Ruled paper with a red margin. The page's colors are too pale for it, so it has darker ones. */
.paper {
  --pencil: #2e2a24;
  --faint: #62584a;
  --rule: #9db7c680;
  --copper: #a8500f;
  --chalk: #155fa8;
  --wrong: #a81f2d;
  --right: #1a6636;
  --margin: 2.75rem;
  color: var(--pencil);
  background: linear-gradient(90deg, #0000 2.4rem, #d9777780 0 calc(2.4rem + 1px), #0000 0), #f5ebd2;
  font-size: 0.8rem;
  line-height: 1rem;
}

h3, p { margin: 0 }
h3 { font: italic 700 1.05rem/1.3rem var(--font-heading); color: inherit }

/* The top of the pad has the holes for its wire. */
#tally {
  display: grid;
  grid-template-columns: auto minmax(0, 1fr);
  align-items: baseline;
  gap: 0 0.5rem;
  padding: 0.9rem 0.6rem 0.3rem var(--margin);
  border-radius: 6px 6px 0 0;
  border-bottom: 3px double var(--rule);
  mask: radial-gradient(circle at 50% 0.45rem, #0000 0.17rem, #000 0.22rem) 0 0 / 1.1rem 100% round;
}

#count { font-weight: 700; text-align: right; white-space: nowrap }
#current { grid-column: 1 / -1; height: 1lh; white-space: nowrap }

#notebook { padding-bottom: 0.6rem; overflow-y: auto; scrollbar-width: thin; scrollbar-color: var(--faint) #0000; border-radius: 0 0 14px 6px }
ol, ul { margin: 0; padding: 0; list-style: none }
li { margin: 0; border-bottom: 1px solid var(--rule) }

.purpose {
  padding: 0 0.6rem 0 var(--margin);
  font: italic 0.95rem/1.75rem var(--font-heading);
  color: var(--faint);
  background: linear-gradient(#0000 calc(1.75rem - 1px), var(--rule) 0) 0 0 / 100% 1.75rem;
}

.entry {
  display: grid;
  grid-template: "mend name name trace" 1fr "mend echo result trace" 1fr / 2.4rem 5.6em 6.6em minmax(0, 1fr);
  gap: 0 0.35rem;
  width: 100%;
  height: 2.25rem;
  padding: 0.1rem 0.4rem 0.1rem 0;
  white-space: nowrap;
}

button.entry { border-radius: 0; outline-color: var(--chalk); outline-offset: -2px }
button.entry:hover { background: #2e2a2410 }

/* The chosen line is highlighted, and has a bar in the margin too. */
button.entry[aria-current=true] { color: inherit; background: #ffd75e70; box-shadow: inset 0.2rem 0 var(--pencil) }

.name { grid-area: name; font-weight: 600 }
.echo { grid-area: echo; color: var(--faint); font-style: italic }
.small-trace { grid-area: trace }
.result { grid-area: result; color: var(--wrong) }
.result.matches { color: var(--right); font-weight: 700 }

.mend {
  grid-area: mend;
  place-self: center end;
  width: 2.15rem;
  padding-block: 0.1rem;
  border-radius: 3px;
  rotate: -4deg;
  color: #fff8e8;
  background: var(--wrong);
  font: 700 0.7rem/0.75rem var(--font-sans);
  text-align: center;
  white-space: normal;
}

.valve-note { padding: 0.3rem 0.4rem 0.3rem var(--margin); font: italic 0.85rem/1rem var(--font-heading) }

/* Here the count is torn off, and goes under the wall. */
@media (max-width: 56rem) {
  #tally { padding-block: 0.2rem; border: 0; border-radius: 6px; mask: none }
  h3 { line-height: 1 }
  #notebook { border-radius: 6px 6px 14px 6px }
}
