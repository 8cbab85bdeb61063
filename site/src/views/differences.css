.differences { display: grid; grid-template-columns: minmax(0, 1fr); gap: 0.6rem; align-content: start; }
h2, p { margin: 0; }

.pair { width: 6.4rem; justify-content: start; white-space: nowrap; }

.up, .down, .disagree { font-weight: 600; white-space: nowrap; }
.up { color: var(--up); }
.down { color: var(--down); }
.disagree, .may_disagree { color: var(--brass); }
.agree, .may_agree, .unclear { color: var(--faded); }

.heard { display: flex; flex-wrap: wrap; column-gap: 0.4rem; line-height: 1.3; overflow-wrap: anywhere; }
.heard span { flex-basis: 100%; }
.firm { font-weight: 700; }

@media (max-width: 30rem) {
  .pair { width: 100%; gap: 0.2rem; padding-inline: 0.35rem; }
  .heard small { font-size: 0.875em; }
}
