.ready { --square-fill: var(--success-soft) }
.resting { color: var(--muted-foreground) }
