div { line-height: 1.3; white-space: nowrap }
div[lang] { white-space: normal }
small { display: block; color: var(--muted-foreground); font-size: 0.78rem }
.soon, .soon small { color: var(--soon) }
