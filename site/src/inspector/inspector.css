.inspector {
  display: grid;
  grid-template-columns: minmax(0, 1fr);
  align-content: start;
  gap: 12px;
  padding: 12px 14px;
  overflow-y: auto;
  outline: none;
}
.inspector :global(.caption) { font-weight: 500 }
.inspector :global(.segmented), .inspector :global(select) { width: 100% }
.inspector :global(.segmented button) { flex: 1 }
