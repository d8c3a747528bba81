.note { display: grid; gap: 4px; }
h2 { font-size: 1.1rem; }

.progress {
  display: flex;
  align-items: center;
  justify-content: space-between;
  gap: 10px;
  margin-top: 4px;
  padding: 9px 12px;
  border-radius: 10px;
  background: var(--night);
  font-weight: 600;
}

.progress button { flex: none; }
.progress.solved { background: #b5dd9a; color: var(--night); }
