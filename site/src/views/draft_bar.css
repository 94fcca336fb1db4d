.opening { width: 32rem; max-width: calc(100vw - 2rem) }
.opening .alert { overflow-wrap: anywhere }
.empty { padding-block: 1.5rem }
pre { font-size: 0.8rem }
