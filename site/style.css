@import "stet/look";

@palette { color: #1f7a80 }

/* The page is a barber's shop after dark, whichever mode the device is in. */
:root {
  --wall: #0c1a1e;
  --well: #071114;
  --tile: #162a30;
  --line: #2c454c;
  --cream: #f7efdf;
  --faded: #a9bcbd;
  --brass: #e2b866;
  --up: #ff7a6b;
  --down: #74b0ff;
  --radius: 10px;
  --font-size: 0.9375rem;
  --font-heading: "Iowan Old Style", "Palatino Linotype", Georgia, "Liberation Serif", serif;
}

/* These dress the look's own controls. */
.shop {
  --primary: var(--brass);
  --primary-hover: #f0cd88;
  --primary-foreground: #1d1303;
  --primary-text: var(--brass);
  --destructive: #ff9a8f;
  --ring: var(--brass);
  --background: var(--wall);
  --foreground: var(--cream);
  --card: var(--tile);
  --popover: var(--tile);
  --secondary: #203a41;
  --muted: #203a41;
  --muted-foreground: var(--faded);
  --accent: var(--line);
  --border: var(--line);
}

body {
  min-height: 100dvh;
  color: var(--cream);
  background:
    repeating-linear-gradient(90deg, #ffffff04 0 36px, transparent 36px 72px),
    radial-gradient(70rem 50rem at 18% 12%, #1c3a3d, transparent 70%),
    var(--wall);
}

.shop {
  max-width: 76rem;
  margin: 0 auto;
  padding: 1.25rem 2rem 2rem;
  color: inherit;
  background: none;
}

.masthead {
  position: relative;
  display: flex;
  flex-wrap: wrap;
  align-items: center;
  gap: 0.75rem 1rem;
  margin-bottom: 1.25rem;

  h1 { flex: 1; margin: 0; font-size: 1.9rem; font-weight: 600; white-space: nowrap; }
  em { color: var(--brass); }

  [role="tablist"] {
    gap: 0;
    padding: 3px;
    background: var(--well);
    border: 1px solid var(--line);
    border-radius: 2rem;
    box-shadow: none;
  }

  [role="tab"] {
    flex: 1;
    justify-content: center;
    min-height: 2.1rem;
    padding: 0 1.4rem;
    font-weight: 600;
    border: 0;
    border-radius: 2rem;
    box-shadow: none;
  }

  [aria-selected="true"] { color: var(--well); background: var(--cream); }
}

h2 { font: 600 1.75rem / 1.15 var(--font-heading); letter-spacing: 0; }
button.large { min-height: 2.75rem; padding-inline: 1.25rem; font-size: 1rem; font-weight: 600; }

dialog p:not(.danger) { color: var(--faded); }

.voice-lead { --voice: var(--cream); }
.voice-rise { --voice: var(--up); }
.voice-follow { --voice: var(--brass); }
.voice-fall { --voice: var(--down); }

/* A stage has the pole, something beside it, and controls that go under both on a phone. */
.stage {
  display: grid;
  grid-template: "pole beside" auto "pole under" 1fr / clamp(9rem, 28vh, 17rem) minmax(0, 1fr);
  gap: 1rem 3.5rem;
}

.stage > .stand { grid-area: pole; }
.stage > .beside { grid-area: beside; }
.stage > .under { grid-area: under; }

@media (max-width: 48rem) {
  .shop { padding: 0.75rem 0.9rem 2rem; }
  .masthead { gap: 0.4rem; margin-bottom: 0.75rem; }
  .masthead h1 { flex-basis: 100%; font-size: 1.45rem; }
  .masthead [role="tablist"] { flex: 1; }
  .masthead [role="tab"] { padding: 0 0.5rem; }
  h2 { font-size: 1.3rem; }

  .stage {
    grid-template: "pole beside" auto "under under" auto / 7rem minmax(0, 1fr);
    gap: 0.9rem 0.75rem;
  }
}
