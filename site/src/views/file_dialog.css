.opening { width: 32rem; max-width: calc(100vw - 2rem) }
.empty { padding-block: 1.5rem }
pre { font-size: 0.8rem }

/* It quotes a file's name or one of its cells, which may have no space to wrap at. */
.alert { overflow-wrap: anywhere }
