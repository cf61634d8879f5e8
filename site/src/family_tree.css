.family-tree { max-height: 24rem }
.family-tree :global([role=treeitem]:has(.current)) { background: var(--selected); font-weight: 600 }
