.timeline { display: grid; gap: .4rem .75rem; align-items: center; grid-template-columns: fit-content(25%) minmax(0, 1fr) }
.name { overflow: hidden; text-overflow: ellipsis; white-space: nowrap }
.scale, .strip { display: grid; gap: 2px; grid-auto-flow: column; grid-auto-columns: minmax(0, 1fr) }
.dense .scale, .dense .strip { gap: 0 }
.scale { font-size: .75rem; color: var(--muted-foreground); white-space: nowrap }
.strip > span { display: grid; align-content: end; height: 1.9rem; overflow: hidden; border-radius: .25rem }
.dense .strip > span { border: 0; border-radius: 0 }
.strip > .outside { border: 0 }
.strip > .home { background: light-dark(#aca7ee, #5951b8) }
b { height: .95rem; font-size: .7rem; line-height: .95rem; text-align: center; color: var(--guest-text); background: var(--guest) }
.dense b { font-size: 0 }
details { margin-top: 1rem }
dl { display: grid; align-items: baseline; gap: .2rem 1rem; grid-template-columns: fit-content(25%) minmax(0, 1fr) }
dt { grid-column: 1; overflow-wrap: anywhere }
dd { grid-column: 2; margin: 0 }
