.setting { display: grid; gap: 0.3rem; padding-top: 0.8rem; border-top: 1px solid var(--border) }
.setting p, .setting label { display: flex; justify-content: space-between; gap: 1rem }

b { font-weight: 600 }
output { color: var(--soon); font-variant-numeric: tabular-nums; white-space: nowrap }
label { flex-flow: row wrap; align-items: center; row-gap: 0.3rem; font-size: inherit }
input { width: 100% }
select { width: auto }
small { color: var(--muted-foreground) }
