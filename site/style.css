@import "stet/look";

@palette { color: #5560c8 }

/* It's always night here, since the team are the rabbits who pound mochi in the moon. */
:root {
  --night: #12142b;
  --panel: #1d2142;
  --raised: #2a2f5a;
  --thread: #8189c4;
  --rice: #f8f2e2;
  --faint: #b0b5dc;
  --gold: #ffcb52;
  --alarm: #ff7d7d;
  --font-heading: "Iowan Old Style", "Palatino Linotype", Palatino, Georgia, serif;
  --radius: 10px;
  background: var(--night);
}

body, .dark {
  --background: var(--night);
  --foreground: var(--rice);
  --card: var(--panel);
  --popover: var(--raised);
  --secondary: var(--raised);
  --muted: var(--raised);
  --accent: #3a4076;
  --muted-foreground: var(--faint);
  --border: #3a4076;
  --input: var(--thread);
  --primary: var(--rice);
  --primary-hover: white;
  --primary-foreground: var(--night);
  --primary-text: var(--rice);
  --ring: var(--rice);
  --ring-foreground: var(--night);
}

.kind-strike { --kind: #f4a582; }
.kind-counter { --kind: #cdb0f5; }
.kind-pat { --kind: #b5dd9a; }
.kind-splash { --kind: #8fd3f0; }
.kind-call { --kind: #f9c4dc; }

main {
  --chain: var(--gold);
  display: grid;
  gap: 12px;
  max-width: 1440px;
  margin-inline: auto;
  padding: 12px 16px 16px;
  background: none;
  color: var(--rice);
}

main.is-contradicted { --chain: var(--alarm); }

h1, h2, h3, p { margin: 0; }

.masthead { display: flex; flex-wrap: wrap; align-items: center; gap: 4px 16px; }
.masthead h1 { font-size: 1.6rem; }
.masthead > p { flex: 1 1 27rem; color: var(--faint); }
.masthead .row { --gap: 4px; }

.panel { min-width: 0; padding: 14px 16px; border-radius: 16px; background: var(--panel); }

.theater { grid-area: theater; }
.wheel { grid-area: wheel; }
.workbench { grid-area: workbench; }
aside { grid-area: verdict; display: flex; flex-direction: column; gap: 12px; }
aside > :last-child { flex: 1; }
.masthead { grid-area: masthead; }

:root { --bench-height: calc(100dvh - 16px); }

main {
  grid-template:
    "masthead masthead" "theater wheel" "workbench workbench" "verdict verdict"
    / minmax(0, 2fr) minmax(0, 1fr);
}

/* Only this says when a window is narrow, so everything that changes with that is here.
   in_sight.stet finds the query by its mark. */
@media /* narrow */ (width < 760px) {
  :root { --bench-height: none; }
  main { grid-template: "masthead" "theater" "workbench" "verdict" "wheel" / minmax(0, 1fr); }

  #strip .kinds { order: 1; flex-basis: 100%; flex-wrap: wrap; }
  #strip .kinds button { flex: 1; flex-direction: column; gap: 2px; min-width: min-content; height: auto; padding: 6px 0; font-size: 0.8rem; }
  #strip .kinds + .remove { margin-left: auto; }
  #strip .description { order: 2; }
}

@media (width >= 1100px) {
  main {
    grid-template:
      "masthead masthead masthead" auto
      "theater wheel verdict" auto
      "workbench workbench verdict" 1fr
      / minmax(0, 2fr) minmax(0, 1fr) 340px;
    min-height: min(100dvh, 960px);
  }

  .masthead > p { flex-basis: 14rem; }

  /* A long chain scrolls inside its panel, and doesn't stretch the stage. */
  aside { contain: size; }
}

@media (width < 560px) {
  main { gap: 8px; padding: 8px; }
  .panel { padding: 12px; }
  .wordy { display: none; }
}
