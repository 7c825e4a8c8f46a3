section {
  display: grid;
  grid-template-columns: minmax(0, 1fr);
  gap: 0.4rem;
  margin: 0;
  padding: 0;
  border: 0;
}

figure { margin: 0.2rem 0 0 }

figure > div { position: relative; display: flex }
figure span { display: flex; flex: 1; justify-content: center; min-width: 0 }
figure .soon { background: color-mix(in srgb, var(--soon) 10%, transparent) }

.own, .peers { height: 5rem }
.own span { align-items: end; padding-top: 1.3rem }
.peers span { align-items: start; padding-bottom: 1.3rem }

i { width: 76%; background: var(--bar) }
.peers i { opacity: 0.42 }
.own .soon i { background: var(--soon) }

.scale {
  border-block: 1px solid var(--border);
  color: var(--muted-foreground);
  font-size: 0.72rem;
  line-height: 1.6;
}

.scale .usual { background: var(--marker); color: var(--foreground); font-weight: 700 }

small { position: absolute; right: 0; color: var(--muted-foreground); font-size: 0.78rem }
.own small { top: 0 }
.peers small { bottom: 0 }
