.report { order: 3; }
h2 { display: flex; gap: 0.5rem; align-items: center; }
button { min-height: 2.7rem; font-size: 1.1rem; }
.stamped { rotate: -2deg; animation: stamp 0.35s ease-in; }
.changes { display: flex; flex-wrap: wrap; gap: 0.3rem; font-size: 0.9rem; }
.changes li { padding: 0.1rem 0.6rem; border-radius: 1rem; background: var(--moss); color: #fff; }
.changes .loss { background: var(--wax); }

@keyframes stamp { from { scale: 2.2; opacity: 0.1; } }
