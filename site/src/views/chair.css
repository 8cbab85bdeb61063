.seat[aria-pressed="true"] { color: var(--well); background: var(--cream); }
