.differences { display: grid; grid-template-columns: minmax(0, 1fr); gap: 0.6rem; align-content: start; }
h2, p { margin: 0; }

.disagree { font-weight: 600; white-space: nowrap; }
.disagree, .may_disagree { color: var(--brass); }
.agree, .may_agree, .unclear { color: var(--faded); }

.heard { display: flex; flex-wrap: wrap; column-gap: 0.4rem; line-height: 1.3; overflow-wrap: anywhere; }
.heard :global(span) { flex-basis: 100%; }
.firm { font-weight: 700; }

@media (max-width: 30rem) {
  .heard small { font-size: 0.875em; }
}
