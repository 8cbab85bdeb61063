.differences { display: grid; grid-template-columns: minmax(0, 1fr); gap: 0.6rem; }
h2, p { margin: 0; }

.pair { width: 6.4rem; justify-content: start; white-space: nowrap; }

.up, .down, .disagree { font-weight: 600; white-space: nowrap; }
.up { color: var(--up); }
.down { color: var(--down); }
.disagree { color: var(--brass); }
.agree, .undecided { color: var(--faded); }
