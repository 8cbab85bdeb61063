.notice { display: flex; align-items: center; gap: 0.75rem; margin-bottom: 0.75rem; scroll-margin: 0.75rem; }
.notice p { flex: 1; margin: 0; }
