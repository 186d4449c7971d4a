.fitting { position: relative; display: flex; flex-direction: column; padding: 0.5rem 0.5rem 1rem; border-bottom: 1px solid var(--rule); text-align: center; }
.picture { display: flex; flex: 1; align-items: center; justify-content: center; min-height: 6.5rem; font-size: 1.15rem; }
h3 { font-size: 1rem; line-height: 1.25; }
p { font-size: 0.88rem; line-height: 1.3; }
.particulars { color: var(--faint-ink); font-style: italic; }
