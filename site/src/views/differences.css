.differences { display: grid; grid-template-columns: minmax(0, 1fr); gap: 0.6rem; align-content: start; }
h2, p { margin: 0; }

/* A long name is cut short, so that all four columns fit on a phone. */
.differences :global(table) { width: 100%; table-layout: fixed; }
.differences :global(:is(th, td)) { min-width: 0; padding-inline: 0.3rem; background: none; }
.differences :global(th) { overflow: hidden; text-overflow: ellipsis; }
.differences :global(td) { white-space: normal; }
.differences :global(th:first-child) { width: 7.2rem; }

.pair { width: 6.4rem; justify-content: start; white-space: nowrap; }

.up, .down, .disagree { font-weight: 600; white-space: nowrap; }
.up { color: var(--up); }
.down { color: var(--down); }
.disagree, .may_disagree { color: var(--brass); }
.agree, .may_agree, .unclear { color: var(--faded); }

.heard { display: flex; flex-wrap: wrap; column-gap: 0.4rem; line-height: 1.3; overflow-wrap: anywhere; }
.heard span { flex-basis: 100%; }
.firm { font-weight: 700; }
