.remove { margin-right: auto; color: var(--fault); }
