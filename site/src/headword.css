.meaning { font: 1.15rem var(--font-heading) }
