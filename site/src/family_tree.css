.family-tree { max-height: 24rem }
.family-tree :global([role=treeitem]:has(.current)) { background: var(--selected); font-weight: 600 }

/* A long line of copies is indented by smaller steps, so that its last row has room for its name. */
.family-tree :global(.tree-arrow) {
  --step: min(16px, (100% - 13rem) / var(--generations));
  padding-inline-start: calc(6px + var(--depth) * var(--step));
}
