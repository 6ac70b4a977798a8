.gauge { display: grid; gap: 0.3rem; text-align: center }
small { color: var(--muted-foreground); font-size: 0.8rem }

.scale {
  position: relative;
  height: 8px;
  border-radius: 4px;
  background: linear-gradient(to right, var(--border) 25%, var(--tone) 0 75%, var(--border) 0);
}
.needle {
  position: absolute;
  inset-block: -5px;
  width: 4px;
  translate: -50%;
  border-radius: 2px;
  background: var(--foreground);
  outline: 2px solid var(--card);
  transition: left 0.2s;
}
