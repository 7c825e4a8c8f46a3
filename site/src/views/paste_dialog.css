form { margin-top: 1rem }
.names { display: grid; grid-template-columns: repeat(2, minmax(0, 1fr)); gap: 0.75rem }
textarea { width: 100%; min-height: 8rem; max-height: 35dvh }
