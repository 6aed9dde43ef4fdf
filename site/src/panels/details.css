.details { grid-column: 1 / -1; display: grid; grid-template-columns: subgrid; row-gap: 1.5rem; margin-top: 0.5rem; }
section { min-width: 0; }

/* A phone has room for the limits, and the letter's color gives the effect. */
@media (width < 36rem) {
  .details :global(.dimensions tr > :is(:nth-child(2), :nth-child(5))) { display: none; }
}

h2 { margin: 0; font-size: 1.1rem; }
p { margin: 0 0 0.5rem; color: var(--muted-foreground); font-size: 0.875rem; }
