@import "stet/look";

/* Safety orange on steel gray, with controls that are large enough for a tablet beside the brake. */
@palette { color: #c2410c; gray: cool }
:root { --radius: 6px; --font-size: 15px; --spacing: 4.25px }

.logo { width: 1.5rem; height: 1.5rem; fill: none; stroke: var(--primary-text); stroke-width: 4.5 }

.fields { display: grid; grid-auto-flow: column; grid-auto-columns: minmax(0, 1fr); gap: 0.75rem; align-items: start }
.foreman-actions { flex-wrap: nowrap }
.columns { align-items: start }

/* Two children, which are side by side if there's room. This has all of their rules, for the screen
   and for paper, since a media query can't take its width from a variable. */
.with-sidebar { --sidebar-width: 21rem; --sidebar-gap: 1.5rem; display: grid; grid-template-columns: minmax(0, 1fr); gap: var(--sidebar-gap); align-items: start }
.with-sidebar.sidebar-first { --sidebar-width: 23rem }

/* Cut a part is `sidebar-first`. On paper it's laid out as on the screen, but with no grid.
   printout.css says why. */
@media print {
  .with-sidebar.sidebar-first { display: flow-root }
  .sidebar-first > :last-child { margin-top: var(--sidebar-gap) }
}

@media (min-width: 56rem) {
  .with-sidebar { grid-template-columns: minmax(0, 1fr) var(--sidebar-width) }
  .with-sidebar.sidebar-first { grid-template-columns: var(--sidebar-width) minmax(0, 1fr) }

  /* Scrolling to what's beside the sidebar shows the top of that too. */
  .sidebar-first > :last-child { --scroll-margin: 100vh }

  @media print {
    .sidebar-first > :first-child { float: left; width: var(--sidebar-width) }
    .sidebar-first > :last-child { margin: 0 0 0 calc(var(--sidebar-width) + var(--sidebar-gap)) }
  }
}

.statuses { display: grid; justify-items: start }
tr:has(.status.excluded) { --row-background: var(--muted); color: var(--muted-foreground) }
tr:has(.status.earlier) { color: var(--muted-foreground) }
tr:has(.status.earlier) strong { font-weight: normal }
tr:has(.status.excluded) strong { font-weight: normal; text-decoration: line-through }

/* A sum that's written out, so that it can be checked by hand. */
.working { padding: 0.6rem 0.8rem; border-radius: var(--radius); background: var(--secondary); font-variant-numeric: tabular-nums }
.stats dd { font-size: clamp(1.2rem, 2vw, 1.6rem) }
.alert, .empty, .working { max-width: none }
.empty { border: 1px dashed var(--input); border-radius: calc(var(--radius) * 1.5) }
.note { white-space: pre-line; overflow-wrap: anywhere }
.start-note { overflow-wrap: anywhere }
dialog.roomy { width: 36rem }
dialog.roomy .wrap { overflow-wrap: anywhere }
td .start-note { margin: 0; font-size: 0.85rem; color: var(--muted-foreground) }

/* Sketches of sheet metal, in the manner of a shop drawing. */
.drawing { display: block; width: 100%; height: auto; overflow: visible }
form .drawing { max-width: 21rem }
.drawing .sheet { fill: none; stroke: var(--foreground); stroke-width: 6; stroke-linejoin: round }
.drawing .dimension { fill: none; stroke: var(--input) }
.drawing text { fill: var(--muted-foreground); font-size: 13px; text-anchor: middle; dominant-baseline: central }

/* On a tablet, the bar and the tables leave out what another screen also shows. */
.user-name { max-width: 10rem; overflow: hidden; text-overflow: ellipsis }
@media (max-width: 72rem) { .user-name { display: none } }
@media screen and (40rem < width <= 72rem) {
  .setups tr > :is(:nth-child(6), :nth-child(7)),
  .strips tr > :is(:nth-child(4), :nth-child(5), :nth-child(6)) { display: none }
}
@media (40rem < width <= 54rem) { .shell .brand span { display: none } }

@media screen { .print-only { display: none } }
@media print {
  main > header button, main form, .shell > header { display: none }
  hgroup, .basis { overflow-wrap: anywhere }

  /* A printer usually leaves out backgrounds, which are all that marks a warning on a screen. */
  .alert { border: 1px solid; break-inside: avoid }

  /* A dialog is printed in place of the page. A question never is, since it may be open over a part. */
  .shell ~ dialog { display: none }
}

.doorway { max-width: 28rem; padding-top: 10vh }
.doorway > .brand { display: flex; gap: 0.6rem; align-items: center; font-size: 1.5rem; font-weight: 700; color: inherit; text-decoration: none }

.signed-out { visibility: hidden }
.sign-in-again { width: 26rem; border: 0; background: none; box-shadow: none }
.sign-in-again[open] { display: grid; gap: 1rem }
.sign-in-again > .row { order: -1 }
.sign-in-again::backdrop { background: var(--background) }
