.matrix { width: 100%; table-layout: fixed; border-collapse: separate; border-spacing: 5px; margin: 0 }
th, td { padding: 0; border: 0; background: none; vertical-align: middle }
thead th { color: var(--channel); text-align: center; font-weight: 600; padding-bottom: 2px }
thead th :global(svg) { margin-inline-end: 0.3em; vertical-align: -0.15em }
thead td { width: 6.6rem }
tbody th { color: var(--foreground); font-weight: 600 }

@media (max-width: 600px) {
  .matrix { border-spacing: 3px }
  th { font-size: 0.75rem }
  thead td { width: 4.9rem }
  thead th :global(svg) { display: block; margin: 0 auto }
}
