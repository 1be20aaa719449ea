.next {
  display: flex;
  flex-direction: column;
  gap: 0.5rem;
  padding: clamp(1rem, 2.5vw, 1.5rem);
  border-radius: 14px;
  background: radial-gradient(circle at 100% 0, #3a7a58, #1c4231 70%);
  color: #f4f6ee;
  overflow-wrap: anywhere;
}

.eyebrow { display: flex; align-items: center; gap: 0.4rem; color: #d5e6a8 }

h2 { color: inherit; font-size: 1.75rem; line-height: 1.15 }

.why { color: inherit }

dl { display: grid; grid-template-columns: auto 1fr; gap: 0.3rem 0.9rem; margin: auto 0 0; font-size: 0.9rem }
dl:has(dt) { padding-top: 0.75rem; border-top: 1px solid #ffffff30 }
dt { margin: 0; font: inherit; color: #d5e6a8; white-space: nowrap }
dd { grid-column: 2; margin: 0; color: inherit }
